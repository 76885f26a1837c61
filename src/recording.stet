// Samples the file that's being recorded. It's followed by its identity, so it may be renamed.
import error
import file_details
import io
import system { Stat }
import unix { FileInfo }
import ./blanks { Blanks }
import ./family { Family }
import ./frontier { Frontier, Positions, Writers }
import ./governor { FileState, Name }
import ./probe { has_zero_tail, holds, is_zero, size_of }
import ./proc { Opening }
import ./writers { Search }

// How much of the file is read at a time, in the search for the end of its data.
const block_size = 1 << 20

// How long a writer that only the kernel knows of may be the reader, caught as it closes the file.
const closing_time = 100ms

// Where a writer was seen, and the file as it was then.
data Sighting {
  position: Size,
  stat: Stat,
  // Whether the position has been read since the file was like that. Until it has, a whole write
  // may have come in between.
  is_confirmed: Bool = false,
}

pub type Recording {
  file: io.File,
  pub readonly stat: Stat,
  search: Search,
  frontier: Frontier = Frontier(),
  blanks: Blanks = Blanks(),
  // When the kernel last said that nobody had the file open for writing.
  closed_at: MonotonicTime = MonotonicTime.distant_past(),
  // Whether the reader has had the file open for writing, which the kernel would count too.
  is_shared_with_reader: Bool = false,
  // Since when the kernel has told of a writer after the release, with none to be seen.
  unexplained_since: MonotonicTime? = none,
  // The first sighting of a writer at the furthest that any has been.
  furthest: Sighting? = none,
  // The most that the frontier has had available, less what has since been cut off.
  most_available: Size = 0,
  // The file's size at the start, unless it ended in zeros. Reserved space within it may hold
  // anything, such as an old recording.
  old_size: Size? = none,
  // The smallest that the file has been. Any data beyond that was written since the start.
  smallest_size: Size,
}

pub fn Recording.open(path: Path) -> Recording {
  claim if succeeds { result.smallest_size == result.stat.size }

  file = file_details.open_regular_file(path)
  stat = file.stat()
  var recording = Recording { file, stat, search: Search(stat), smallest_size: size_of(file, stat) }

  // Another user's recorder can't be seen in /proc, and would be taken to have finished.
  if recording.ask_kernel() is none {
    fail error.other(
      "can't tell whether {path.display()} is being written. It has to be on a local disk, and belong to this user unless that's root"
    )
  }

  var nobody = Family(none)
  if recording.search.writers(stat, edit nobody).any(w => w.descriptor.pid == Process.pid()) {
    fail error.other(
      "{path.display()} would never be closed, since this program has inherited it open for writing"
    )
  }

  if not recording.ends_in_zeros() { recording.old_size = size_of(recording.file, stat) }
  recording
}

// `search_time` is how long it may spend on a thorough search for writers.
pub fn Recording.sample(
  edit self,
  edit reader: Family,
  is_released: Bool = false,
  search_time: Duration = 0s,
) -> FileState {
  // The size is read before the writers' positions. It's only read again if they've all gone, and
  // then it has to be.
  claim Recording.find_writers.calls.size <= 1
  claim before Recording.find_writers(_, size, _, _) {
    last io.File.stat returned stat and size == stat.size
  }

  claim before Frontier.observe(_, size, writers) {
    any Recording.find_writers(_, earlier_size, _, _) returned found {
      writers == found and (found is :closed or size == earlier_size)
    }
  }

  claim before Frontier.observe(_, size, writers) {
    if writers is :closed {
      (after Recording.find_writers returned _ { io.File.stat returned _ })
        and last io.File.stat returned stat
        and size == stat.size
    }
  }

  // The file is active just if it has a writer or has changed. The frontier says what may be data,
  // and the blanks in it how much is.
  claim if succeeds {
    any Frontier.observe(_, size, writers) returned _ {
      result.size == size
        and size == @stat.size
        and result.is_active == (writers is not :closed or @stat != old @stat)
    }
  }

  claim if succeeds {
    any Frontier.confirm(frontier, _) returned _ {
      any Blanks.screen(_, _, end, position, is_finished) returned available {
        result.available == available
          and available <= end
          and end == frontier.available
          and position == frontier.limit
          and is_finished == (is_released and not result.is_active)
      }
    }
  }

  claim before Frontier.confirm(frontier, window) {
    Frontier.observe returned _
      and any Recording.read(_, start, end) returned bytes {
        start == frontier.window_start() and end == frontier.window_end and bytes == window
      }
  }

  // What's available ends in a byte that isn't zero, even if the file has been written over.
  claim every contents: List<u8> {
    if succeeds and holds(@file, @stat, contents) and result.available > 0 {
      contents[result.available - 1] != 0
    }
  }

  // The data is only known to be new if it's behind a writer, or goes beyond an earlier size.
  claim if succeeds {
    @smallest_size == min(old @smallest_size, result.size)
      and any Recording.find_writers returned found {
        result.may_be_old == (found is not :at(_) and result.available <= @smallest_size)
      }
  }

  // What the search for the data's end goes by is kept up to date.
  claim if succeeds {
    @most_available == max(min(old @most_available, result.size), @frontier.available)
      and result.available <= @frontier.available
  }

  claim @old_size == old @old_size
  claim if succeeds {
    after Recording.find_writers returned :at(seen) {
      Recording.note_writers(positions: seen) called
    }
  }

  claim before Recording.note_writers(_, _, before) {
    io.File.stat.calls.size == 1 and last io.File.stat returned first and before == first
  }

  if search_time > 0s { @search.hurry(@stat, search_time) }
  started_at = Clock.monotonic()
  var stat = @file.stat()
  found = @find_writers(size_of(@file, stat), edit reader, is_released)
  if found is :at(positions) { @note_writers(positions, stat) }

  // The last writer may have added more just before it closed the file.
  if found is :closed { stat = @file.stat() }
  is_active = found is not :closed or stat != @stat
  @stat = stat

  size = size_of(@file, stat)
  @frontier.observe(size, found)
  @frontier.recheck(@read(max(@frontier.available - 1, 0), @frontier.available).first())
  @frontier.confirm(@read(@frontier.window_start(), @frontier.window_end))
  @most_available = max(min(@most_available, size), @frontier.available)
  @smallest_size = min(@smallest_size, size)
  available =
    @blanks.screen(@file, @frontier.available, @frontier.limit, is_released and not is_active)
  may_be_old = found is not :at(_) and available <= @smallest_size
  unchecked_for = max(started_at - max(@closed_at, @search.covers), 0s)
  FileState { size, available, is_active, may_be_old, unchecked_for }
}

// Says whether anyone has the file open for writing just now. Call it once the reader has gone.
pub fn Recording.has_writer(edit self) -> Bool {
  if @ask_kernel() is some(answer) { return answer }
  var nobody = Family(none)
  @search = Search(@stat, is_thorough: true)
  not @search.writers(@stat, edit nobody).is_empty() or @search.has_mapper(@stat, edit nobody)
}

// Returns the descriptors on the file that a reader may inherit, apart from the standard streams.
pub fn Recording.shared_openings(self) -> List<Opening> {
  proc.openings(Process.pid(), @stat).filter(opening => opening.descriptor.number > 2)
}

// Once the reader has gone, any writer that the kernel tells of is someone else.
pub fn Recording.forget_reader(edit self) { @is_shared_with_reader = false }

// Whether the file looks as if its recorder left reserved space behind.
pub fn Recording.ends_in_zeros(self) -> Bool {
  claim every contents: List<u8> {
    if succeeds and holds(@file, @stat, contents) { result == has_zero_tail(contents) }
  }

  probe.ends_in_zeros(@file, @stat)
}

// Returns where a finished recording's data ends. That can be well beyond what's available, since
// the writers may have closed the file before they were seen there. It may have a lot of reserved
// space to read through, so it calls `between_reads`, which can fail to stop it.
pub fn Recording.find_data_end<E>(self, between_reads: fn() fails E) -> Size {
  claim never uses files except [files.read]
  claim every contents: List<u8> {
    if succeeds and holds(@file, @stat, contents) {
      // It's the last byte that isn't zero, leaving out just the space that's known to be reserved.
      is_end_of_data(contents, result, limit: @reserve_start(contents) else contents.size)
    }
  }

  // Whatever was seen of the writers, no data that has been available is left out.
  claim every contents: List<u8> {
    if succeeds and holds(@file, @stat, contents) { is_zero(contents, result, @most_available) }
  }

  // Nor is any of a file that has changed its size and doesn't end in a zero.
  claim every contents: List<u8> {
    if succeeds
        and holds(@file, @stat, contents)
        and @old_size != contents.size
        and contents.last() != 0 {
      result == contents.size
    }
  }

  limit = @untouched_from() else size_of(@file, @stat)
  var end = limit
  while end > 0 {
    invariant end <= limit
    invariant every contents: List<u8> {
      if holds(@file, @stat, contents) {
        limit == (@reserve_start(contents) else contents.size) and is_zero(contents, end, limit)
      }
    }

    start: Size = max(end - block_size, 0)
    block = @file.read_exact(start, end - start) else fail @file.error(:changed)
    if block.find_last_where(byte => byte != 0) is some(index) { return start + index + 1 }
    end = start
    between_reads()
  }

  0
}

spec fn is_end_of_data(contents: [u8], end: Int, limit: Int) -> Bool {
  0 <= end <= limit <= contents.size
    and (end == 0 or contents[end - 1] != 0)
    and is_zero(contents, end, limit)
}

// NOTES.md's rule for when all that follows the furthest writer is taken to be reserved.
spec fn Recording.reserve_start(self, contents: [u8]) -> Int? {
  seen = try @furthest
  is_last = seen.stat == @stat and @most_available <= seen.position <= contents.size
  is_old = seen.is_confirmed and @old_size == contents.size
  is_blank = is_zero(contents, seen.position, seen.position + (1 << 20)) and has_zero_tail(contents)
  if is_last and (is_old or is_blank) { seen.position } else { none }
}

// Returns where the writers left off, if the rest of the file is known to be reserved space.
fn Recording.untouched_from(self) -> Size? {
  claim every contents: List<u8> {
    if succeeds and holds(@file, @stat, contents) { result == @reserve_start(contents) }
  }

  Sighting { position, stat, is_confirmed } = try @furthest
  size = size_of(@file, @stat)
  if stat != @stat or position > size { return none }

  // A recorder may be seen only while it updates its header, and have written the rest unseen.
  if position < @most_available { return none }

  // A write changes the file's time as it starts, but the position only as it ends. So bytes that
  // follow may be from a write that was under way, unless they can have been there from the start.
  is_blank = probe.is_blank(@file, position, min(block_size, size - position))
  is_old = is_confirmed and @old_size == size
  if is_old or (is_blank and @ends_in_zeros()) { position } else { none }
}

pub fn Recording.is_at(self, path: Path) -> Bool { probe.is_at(@stat, path) }

// The file is kept open, so no other can get its identity.
pub fn Recording.check_name(self, path: Path) -> Name {
  // A name that can't be followed can't lead the reader to another file either.
  named = io.stat(path) catch io.Error { reason: :denied | :link, .. } { none }
  if named is not some(other) or other.is_same_file(@stat) { return :not_taken }
  if file_details.metadata_of(@file).links > 0 { :rotated } else { :lost }
}

fn Recording.find_writers(
  edit self,
  size: Size,
  edit reader: Family,
  is_released: Bool,
) -> Writers {
  // Every writer that the search knows of counts, and so does one that only the kernel knows of.
  claim if succeeds {
    last Search.writers returned openings
      and if result is :at(positions) {
        positions.size == openings.size and every index, writer in openings {
          positions[index] == if writer.appends { size } else { writer.position }
        }
      } else {
        openings.is_empty()
      }
  }

  claim if succeeds and result is not :at(_) {
    last Recording.has_unseen_writer returned answer
      and (result is :hidden) == (answer else (Search.has_mapper returned true))
  }

  // Nothing but the kernel's own word counts as that.
  claim @closed_at == old @closed_at or Recording.has_unseen_writer returned some(false)

  openings = @search.writers(@stat, edit reader)
  positions = openings.map(writer => if writer.appends { size } else { writer.position })
  if Positions.of(positions) is some(known) { return :at(known) }
  answer = @has_unseen_writer(edit reader, is_released)
  if answer == false { @closed_at = Clock.monotonic() }
  if answer else @search.has_mapper(@stat, edit reader) { :hidden } else { :closed }
}

spec fn Sighting.fits(self, positions: [Size], stat: Stat) -> Bool {
  positions.has(@position) and @stat == stat
}

// `before` is the file as it was before the positions were read.
fn Recording.note_writers(edit self, positions: Positions, before: Stat) {
  // A sighting is only replaced by a further one, and only confirmed in an unchanged file.
  claim if succeeds {
    @furthest is some(now) and positions.all(each => each <= now.position) and match old @furthest {
      some(was) if positions.all(each => each <= was.position) => now
        == Sighting { ..was, is_confirmed: was.is_confirmed or was.fits(positions, before) }
      else => positions.has(now.position) and now.is_confirmed == now.fits(positions, before)
    }
  }

  position = positions.max() else panic("there's always a position")
  var sighting = match @furthest {
    some(seen) if seen.position >= position => seen
    else => Sighting { position, stat: @file.stat() }
  }

  if sighting.position == position and sighting.stat == before { sighting.is_confirmed = true }
  @furthest = sighting
}

// The kernel knows of writers that the search has yet to find, or never will, such as one that has
// only a mapping of the file. Returns none if it can't tell.
fn Recording.has_unseen_writer(edit self, edit reader: Family, is_released: Bool) -> Bool? {
  since = @unexplained_since.take() else Clock.monotonic()
  if not (try @ask_kernel()) { return false }
  if not @is_shared_with_reader { @is_shared_with_reader = reader.can_write(@stat) }
  if @is_shared_with_reader { return none }
  if not is_released { return true }

  // The reader may have closed the file since the kernel was asked. That would only have delayed
  // the release, but now it would spoil the result.
  if reader.latest.is_empty() { return @ask_kernel() }
  @unexplained_since = since
  if Clock.monotonic() - since >= closing_time { true } else { none }
}

// Returns whether anyone has the file open for writing, or none if the kernel can't tell, as when
// the file no longer has a name.
fn Recording.ask_kernel(self) -> Bool? {
  name = match FileInfo.real_path_of(@file.handle) {
    :ok(name) => name
    :failed(:missing | :not_folder) => return none
    :failed(reason) => fail @file.error(reason)
  }

  path = system.any_path(name)
  answer = io.is_open_for_writing(path)

  // The answer was about another file, or none, if this one has just been renamed.
  if @is_at(path) { answer } else { none }
}

// Returns fewer bytes if the file has been cut short.
pub fn Recording.read(self, start: Size, end: Size) -> List<u8> {
  require start <= end
  claim every contents: List<u8> {
    if succeeds and io.holds(@file.name, contents) {
      result == contents[min(start, contents.size)..min(end, contents.size)]
    }
  }

  var bytes = List.filled(end - start, u8(0))
  count = @file.read_at(start, edit bytes)
  bytes.truncate(count)
  bytes
}
