// Samples the file that's being recorded. It's followed by its identity, so it may be renamed.
import file_details
import io
import system { Stat }
import unix { Process }
import ./blanks { Blanks }
import ./family { Family }
import ./frontier { Frontier }
import ./governor { FileState, Name }
import ./probe { has_zero_tail, holds, is_zero, size_of }
import ./proc { Opening }
import ./writers { Lookout, Positions }

// How much of the file is read at a time, in the search for the end of its data.
const block_size = 1 << 20

// Where a writer was seen, and the file as it was then.
data Sighting {
  position: Size,
  stat: Stat,
  // Whether the position has been read since the file was like that. Until it has, a whole write
  // may have come in between.
  is_confirmed: Bool = false,
}

pub type Recording {
  file: io.File,
  pub readonly stat: Stat,
  lookout: Lookout,
  frontier: Frontier = Frontier(),
  blanks: Blanks = Blanks(),
  // The first sighting of a writer at the furthest that any has been.
  furthest: Sighting? = none,
  // The most that the frontier has had available, less what has since been cut off.
  most_available: Size = 0,
  // The file's size at the start, unless it ended in zeros. Reserved space within it may hold
  // anything, such as an old recording.
  old_size: Size? = none,
  // The smallest that the file has been. Any data beyond that was written since the start.
  smallest_size: Size,
}

pub fn Recording.open(path: Path) -> Recording {
  claim if succeeds { result.smallest_size == result.stat.size }

  file = file_details.open_regular_file(path)
  stat = file.stat()
  size = size_of(file, stat)
  var recording = Recording { file, stat, lookout: Lookout(file, stat, path), smallest_size: size }
  if not recording.ends_in_zeros() { recording.old_size = size }
  recording
}

// `search_time` is how long it may spend on a thorough search for writers.
pub fn Recording.sample(
  edit self,
  edit reader: Family,
  is_released: Bool = false,
  search_time: Duration = 0s,
) -> FileState {
  // The size is read before the writers' positions. It's only read again if they've all gone, and
  // then it has to be.
  claim Lookout.find_writers.calls.size <= 1
  claim before Lookout.find_writers(_, _, _, size, _, _) {
    last io.File.stat returned stat and size == stat.size
  }

  claim before Frontier.observe(_, size, writers) {
    any Lookout.find_writers(_, _, _, earlier_size, _, _) returned found {
      writers == found and (found is :closed or size == earlier_size)
    }
  }

  claim before Frontier.observe(_, size, writers) {
    if writers is :closed {
      (after Lookout.find_writers returned _ { io.File.stat returned _ })
        and last io.File.stat returned stat
        and size == stat.size
    }
  }

  // The file is active just if it has a writer or has changed. The frontier says what may be data,
  // and the blanks in it how much is.
  claim if succeeds {
    any Frontier.observe(_, size, writers) returned _ {
      result.size == size
        and size == @stat.size
        and result.is_active == (writers is not :closed or @stat != old @stat)
    }
  }

  claim if succeeds {
    any Frontier.confirm(frontier, _) returned _ {
      any Blanks.screen(_, _, end, position, is_finished) returned available {
        result.available == available
          and available <= end
          and end == frontier.available
          and position == frontier.limit
          and is_finished == (is_released and not result.is_active)
      }
    }
  }

  claim before Frontier.confirm(frontier, window) {
    Frontier.observe returned _
      and any Recording.read(_, start, end) returned bytes {
        start == frontier.window_start() and end == frontier.window_end and bytes == window
      }
  }

  // What's available ends in a byte that isn't zero, even if the file has been written over.
  claim every contents: List<u8> {
    if succeeds and holds(@file, @stat, contents) and result.available > 0 {
      contents[result.available - 1] != 0
    }
  }

  // The data is only known to be new if it's behind a writer, or goes beyond an earlier size.
  claim if succeeds {
    @smallest_size == min(old @smallest_size, result.size)
      and any Lookout.find_writers returned found {
        result.may_be_old == (found is not :at(_) and result.available <= @smallest_size)
      }
  }

  // What the search for the data's end goes by is kept up to date.
  claim if succeeds {
    @most_available == max(min(old @most_available, result.size), @frontier.available)
      and result.available <= @frontier.available
  }

  claim @old_size == old @old_size
  claim if succeeds {
    after Lookout.find_writers returned :at(seen) { Recording.note_writers(positions: seen) called }
  }

  claim before Recording.note_writers(_, _, before) {
    io.File.stat.calls.size == 1 and last io.File.stat returned first and before == first
  }

  if search_time > 0s { @lookout.hurry(@stat, search_time) }
  started_at = Clock.monotonic()
  var stat = @file.stat()
  found = @lookout.find_writers(@file, @stat, size_of(@file, stat), edit reader, is_released)
  if found is :at(positions) { @note_writers(positions, stat) }

  // The last writer may have added more just before it closed the file.
  if found is :closed { stat = @file.stat() }
  is_active = found is not :closed or stat != @stat
  @stat = stat

  size = size_of(@file, stat)
  @frontier.observe(size, found)
  @frontier.recheck(@read(max(@frontier.available - 1, 0), @frontier.available).first())
  @frontier.confirm(@read(@frontier.window_start(), @frontier.window_end))
  @most_available = max(min(@most_available, size), @frontier.available)
  @smallest_size = min(@smallest_size, size)
  available =
    @blanks.screen(@file, @frontier.available, @frontier.limit, is_released and not is_active)
  may_be_old = found is not :at(_) and available <= @smallest_size
  unchecked_for = @lookout.unchecked_for(started_at)
  FileState { size, available, is_active, may_be_old, unchecked_for }
}

// Returns what a sample shows if the reader has turned out to have exited. An exit mustn't pass on
// the word of a search that's out of date, so that calls for a fresh look.
pub fn Recording.confirm_at_exit(edit self, sampled: FileState) -> FileState {
  has_writer = sampled.unchecked_for > 0s and @lookout.has_writer_now(@file, @stat)
  FileState { ..sampled, is_active: sampled.is_active or has_writer }
}

// Returns the descriptors on the file that a reader may inherit, apart from the standard streams.
pub fn Recording.shared_openings(self) -> List<Opening> {
  proc.openings(Process.pid(), @stat).filter(opening => opening.descriptor.number > 2)
}

pub fn Recording.forget_reader(edit self) { @lookout.forget_reader() }

// Whether the file looks as if its recorder left reserved space behind.
pub fn Recording.ends_in_zeros(self) -> Bool {
  claim every contents: List<u8> {
    if succeeds and holds(@file, @stat, contents) { result == has_zero_tail(contents) }
  }

  probe.ends_in_zeros(@file, @stat)
}

// Returns where a finished recording's data ends. That can be well beyond what's available, since
// the writers may have closed the file before they were seen there. It may have a lot of reserved
// space to read through, so it calls `between_reads`, which can fail to stop it.
pub fn Recording.find_data_end<E>(self, between_reads: fn() fails E) -> Size {
  claim never uses files except [files.read]
  claim every contents: List<u8> {
    if succeeds and holds(@file, @stat, contents) {
      // It's the last byte that isn't zero, leaving out just the space that's known to be reserved.
      is_end_of_data(contents, result, limit: @reserve_start(contents) else contents.size)
    }
  }

  // Whatever was seen of the writers, no data that has been available is left out.
  claim every contents: List<u8> {
    if succeeds and holds(@file, @stat, contents) { is_zero(contents, result, @most_available) }
  }

  // Nor is any of a file that has changed its size and doesn't end in a zero.
  claim every contents: List<u8> {
    if succeeds
        and holds(@file, @stat, contents)
        and @old_size != contents.size
        and contents.last() != 0 {
      result == contents.size
    }
  }

  limit = @untouched_from() else size_of(@file, @stat)
  var end = limit
  while end > 0 {
    invariant end <= limit
    invariant every contents: List<u8> {
      if holds(@file, @stat, contents) {
        limit == (@reserve_start(contents) else contents.size) and is_zero(contents, end, limit)
      }
    }

    start: Size = max(end - block_size, 0)
    block = @file.read_exact(start, end - start) else fail @file.error(:changed)
    if block.find_last_where(byte => byte != 0) is some(index) { return start + index + 1 }
    end = start
    between_reads()
  }

  0
}

spec fn is_end_of_data(contents: [u8], end: Int, limit: Int) -> Bool {
  0 <= end <= limit <= contents.size
    and (end == 0 or contents[end - 1] != 0)
    and is_zero(contents, end, limit)
}

// NOTES.md's rule for when all that follows the furthest writer is taken to be reserved.
spec fn Recording.reserve_start(self, contents: [u8]) -> Int? {
  seen = try @furthest
  is_last = seen.stat == @stat and @most_available <= seen.position <= contents.size
  is_old = seen.is_confirmed and @old_size == contents.size
  is_blank = is_zero(contents, seen.position, seen.position + (1 << 20)) and has_zero_tail(contents)
  if is_last and (is_old or is_blank) { seen.position } else { none }
}

// Returns where the writers left off, if the rest of the file is known to be reserved space.
fn Recording.untouched_from(self) -> Size? {
  claim every contents: List<u8> {
    if succeeds and holds(@file, @stat, contents) { result == @reserve_start(contents) }
  }

  Sighting { position, stat, is_confirmed } = try @furthest
  size = size_of(@file, @stat)
  if stat != @stat or position > size { return none }

  // A recorder may be seen only while it updates its header, and have written the rest unseen.
  if position < @most_available { return none }

  // A write changes the file's time as it starts, but the position only as it ends. So bytes that
  // follow may be from a write that was under way, unless they can have been there from the start.
  is_blank = probe.is_blank(@file, position, min(block_size, size - position))
  is_old = is_confirmed and @old_size == size
  if is_old or (is_blank and @ends_in_zeros()) { position } else { none }
}

pub fn Recording.is_at(self, path: Path) -> Bool { probe.is_at(@stat, path) }

// The file is kept open, so no other can get its identity.
pub fn Recording.check_name(self, path: Path) -> Name {
  // A name that can't be followed can't lead the reader to another file either.
  named = io.stat(path) catch io.Error { reason: :denied | :link, .. } { none }
  if named is not some(other) or other.is_same_file(@stat) { return :not_taken }
  if file_details.metadata_of(@file).links > 0 { :rotated } else { :lost }
}

spec fn Sighting.fits(self, positions: [Size], stat: Stat) -> Bool {
  positions.has(@position) and @stat == stat
}

// `before` is the file as it was before the positions were read.
fn Recording.note_writers(edit self, positions: Positions, before: Stat) {
  // A sighting is only replaced by a further one, and only confirmed in an unchanged file.
  claim if succeeds {
    @furthest is some(now) and positions.all(each => each <= now.position) and match old @furthest {
      some(was) if positions.all(each => each <= was.position) => now
        == Sighting { ..was, is_confirmed: was.is_confirmed or was.fits(positions, before) }
      else => positions.has(now.position) and now.is_confirmed == now.fits(positions, before)
    }
  }

  position = positions.max() else panic("there's always a position")
  var sighting = match @furthest {
    some(seen) if seen.position >= position => seen
    else => Sighting { position, stat: @file.stat() }
  }

  if sighting.position == position and sighting.stat == before { sighting.is_confirmed = true }
  @furthest = sighting
}

// Returns fewer bytes if the file has been cut short.
pub fn Recording.read(self, start: Size, end: Size) -> List<u8> {
  require start <= end
  claim every contents: List<u8> {
    if succeeds and io.holds(@file.name, contents) {
      result == contents[min(start, contents.size)..min(end, contents.size)]
    }
  }

  var bytes = List.filled(end - start, u8(0))
  count = @file.read_at(start, edit bytes)
  bytes.truncate(count)
  bytes
}
