// Finds where a finished recording's data ends. What the samples showed of the writers can tell
// reserved space from data, and spare it a long search.
import io
import system { Stat }
import ./probe { has_zero_tail, holds, is_zero, size_of }
import ./writers { Positions }

// How much of the file is read at a time, in the search for the end of its data.
const block_size = 1 << 20

// Where a writer was seen, and the file as it was then.
data Sighting {
  position: Size,
  stat: Stat,
  // Whether the position has been read since the file was like that. Until it has, a whole write
  // may have come in between.
  is_confirmed: Bool = false,
}

pub type EndFinder {
  // The first sighting of a writer at the furthest that any has been.
  furthest: Sighting? = none,
  // The most that the frontier has had available, less what has since been cut off.
  pub readonly most_available: Size = 0,
  // The file's size at the start, unless it ended in zeros. Reserved space within it may hold
  // anything, such as an old recording.
  pub readonly old_size: Size?,
}

pub fn EndFinder.new(file: io.File, stat: Stat) -> EndFinder {
  EndFinder { old_size: if probe.ends_in_zeros(file, stat) { none } else { size_of(file, stat) } }
}

// `before` is the file as it was before the positions were read.
pub fn EndFinder.note_writers(edit self, file: io.File, positions: Positions, before: Stat) {
  // A sighting is only replaced by a further one, and only confirmed in an unchanged file.
  claim if succeeds {
    @furthest is some(now) and positions.all(each => each <= now.position) and match old @furthest {
      some(was) if positions.all(each => each <= was.position) => now
        == Sighting { ..was, is_confirmed: was.is_confirmed or was.fits(positions, before) }
      else => positions.has(now.position) and now.is_confirmed == now.fits(positions, before)
    }
  }

  position = positions.max() else panic("there's always a position")
  var sighting = match @furthest {
    some(seen) if seen.position >= position => seen
    else => Sighting { position, stat: file.stat() }
  }

  if sighting.position == position and sighting.stat == before { sighting.is_confirmed = true }
  @furthest = sighting
}

spec fn Sighting.fits(self, positions: [Size], stat: Stat) -> Bool {
  positions.has(@position) and @stat == stat
}

pub fn EndFinder.note_available(edit self, available: Size, size: Size) {
  @most_available = max(min(@most_available, size), available)
}

// The end can be well beyond what's available, since the writers may have closed the file before
// they were seen there. There may be a lot of reserved space to read through, so it calls
// `between_reads`, which can fail to stop it. `stat` is the file at the last sample.
pub fn EndFinder.find<E>(self, file: io.File, stat: Stat, between_reads: fn() fails E) -> Size {
  claim never uses files except [files.read]
  claim every contents: List<u8> {
    if succeeds and holds(file, stat, contents) {
      // It's the last byte that isn't zero, leaving out just the space that's known to be reserved.
      is_end_of_data(contents, result, limit: @reserve_start(stat, contents) else contents.size)
    }
  }

  // Whatever was seen of the writers, no data that has been available is left out.
  claim every contents: List<u8> {
    if succeeds and holds(file, stat, contents) { is_zero(contents, result, @most_available) }
  }

  // Nor is any of a file that has changed its size and doesn't end in a zero.
  claim every contents: List<u8> {
    if succeeds
        and holds(file, stat, contents)
        and @old_size != contents.size
        and contents.last() != 0 {
      result == contents.size
    }
  }

  limit = @untouched_from(file, stat) else size_of(file, stat)
  var end = limit
  while end > 0 {
    invariant end <= limit
    invariant every contents: List<u8> {
      if holds(file, stat, contents) {
        limit == (@reserve_start(stat, contents) else contents.size)
          and is_zero(contents, end, limit)
      }
    }

    start: Size = max(end - block_size, 0)
    block = file.read_exact(start, end - start) else fail file.error(:changed)
    if block.find_last_where(byte => byte != 0) is some(index) { return start + index + 1 }
    end = start
    between_reads()
  }

  0
}

spec fn is_end_of_data(contents: [u8], end: Int, limit: Int) -> Bool {
  0 <= end <= limit <= contents.size
    and (end == 0 or contents[end - 1] != 0)
    and is_zero(contents, end, limit)
}

// NOTES.md's rule for when all that follows the furthest writer is taken to be reserved.
spec fn EndFinder.reserve_start(self, stat: Stat, contents: [u8]) -> Int? {
  seen = try @furthest
  is_last = seen.stat == stat and @most_available <= seen.position <= contents.size
  is_old = seen.is_confirmed and @old_size == contents.size
  is_blank = is_zero(contents, seen.position, seen.position + (1 << 20)) and has_zero_tail(contents)
  if is_last and (is_old or is_blank) { seen.position } else { none }
}

// Returns where the writers left off, if the rest of the file is known to be reserved space.
fn EndFinder.untouched_from(self, file: io.File, stat: Stat) -> Size? {
  claim every contents: List<u8> {
    if succeeds and holds(file, stat, contents) { result == @reserve_start(stat, contents) }
  }

  Sighting { position, stat: stat_then, is_confirmed } = try @furthest
  size = size_of(file, stat)
  if stat_then != stat or position > size { return none }

  // A recorder may be seen only while it updates its header, and have written the rest unseen.
  if position < @most_available { return none }

  // A write changes the file's time as it starts, but the position only as it ends. So bytes that
  // follow may be from a write that was under way, unless they can have been there from the start.
  is_blank = probe.is_blank(file, position, min(block_size, size - position))
  is_old = is_confirmed and @old_size == size
  if is_old or (is_blank and probe.ends_in_zeros(file, stat)) { position } else { none }
}
