// Samples the file that's being recorded. It's followed by its identity, so it may be renamed.
// writers.stet tells who is writing it, and data_end.stet where its data ends once it's finished.
import file_details
import io
import system { Stat }
import unix { Process }
import ./blanks { Blanks }
import ./data_end { EndFinder }
import ./family { Family }
import ./frontier { Frontier }
import ./governor { FileState, Name }
import ./probe { has_zero_tail, holds, size_of }
import ./proc { Opening }
import ./writers { Lookout }

pub type Recording {
  file: io.File,
  pub readonly stat: Stat,
  lookout: Lookout,
  end_finder: EndFinder,
  frontier: Frontier = Frontier(),
  blanks: Blanks = Blanks(),
  // The smallest that the file has been. Any data beyond that was written since the start.
  smallest_size: Size,
}

pub fn Recording.open(path: Path) -> Recording {
  claim if succeeds { result.smallest_size == result.stat.size }

  file = file_details.open_regular_file(path)
  stat = file.stat()
  size = size_of(file, stat)
  lookout = Lookout(file, stat, path)
  end_finder = EndFinder(file, stat)
  Recording { file, stat, lookout, end_finder, smallest_size: size }
}

// `search_time` is how long it may spend on a thorough search for writers.
pub fn Recording.sample(
  edit self,
  edit reader: Family,
  is_released: Bool = false,
  search_time: Duration = 0s,
) -> FileState {
  // The size is read before the writers' positions. It's only read again if they've all gone, and
  // then it has to be.
  claim Lookout.find_writers.calls.size <= 1
  claim before Lookout.find_writers(_, _, _, size, _, _) {
    last io.File.stat returned stat and size == stat.size
  }

  claim before Frontier.observe(_, size, writers) {
    any Lookout.find_writers(_, _, _, earlier_size, _, _) returned found {
      writers == found and (found is :closed or size == earlier_size)
    }
  }

  claim before Frontier.observe(_, size, writers) {
    if writers is :closed {
      (after Lookout.find_writers returned _ { io.File.stat returned _ })
        and last io.File.stat returned stat
        and size == stat.size
    }
  }

  // The file is active just if it has a writer or has changed. The frontier says what may be data,
  // and the blanks in it how much is.
  claim if succeeds {
    any Frontier.observe(_, size, writers) returned _ {
      result.size == size
        and size == @stat.size
        and result.is_active == (writers is not :closed or @stat != old @stat)
    }
  }

  claim if succeeds {
    any Frontier.confirm(frontier, _) returned _ {
      any Blanks.screen(_, _, end, position, is_finished) returned available {
        result.available == available
          and available <= end
          and end == frontier.available
          and position == frontier.limit
          and is_finished == (is_released and not result.is_active)
      }
    }
  }

  claim before Frontier.confirm(frontier, window) {
    Frontier.observe returned _
      and any Recording.read(_, start, end) returned bytes {
        start == frontier.window_start() and end == frontier.window_end and bytes == window
      }
  }

  // What's available ends in a byte that isn't zero, even if the file has been written over.
  claim every contents: List<u8> {
    if succeeds and holds(@file, @stat, contents) and result.available > 0 {
      contents[result.available - 1] != 0
    }
  }

  // The data is only known to be new if it's behind a writer, or goes beyond an earlier size.
  claim if succeeds {
    @smallest_size == min(old @smallest_size, result.size)
      and any Lookout.find_writers returned found {
        result.may_be_old == (found is not :at(_) and result.available <= @smallest_size)
      }
  }

  // What the search for the data's end goes by is kept up to date.
  claim if succeeds {
    @end_finder.most_available
        == max(min(old @end_finder.most_available, result.size), @frontier.available)
      and result.available <= @frontier.available
  }

  claim @end_finder.old_size == old @end_finder.old_size
  claim if succeeds {
    after Lookout.find_writers returned :at(seen) { EndFinder.note_writers(positions: seen) called }
  }

  claim before EndFinder.note_writers(_, _, _, before) {
    io.File.stat.calls.size == 1 and last io.File.stat returned first and before == first
  }

  if search_time > 0s { @lookout.hurry(@stat, search_time) }
  started_at = Clock.monotonic()
  var stat = @file.stat()
  found = @lookout.find_writers(@file, @stat, size_of(@file, stat), edit reader, is_released)
  if found is :at(positions) { @end_finder.note_writers(@file, positions, stat) }

  // The last writer may have added more just before it closed the file.
  if found is :closed { stat = @file.stat() }
  is_active = found is not :closed or stat != @stat
  @stat = stat

  size = size_of(@file, stat)
  @frontier.observe(size, found)
  @frontier.recheck(@read(max(@frontier.available - 1, 0), @frontier.available).first())
  @frontier.confirm(@read(@frontier.window_start(), @frontier.window_end))
  @end_finder.note_available(@frontier.available, size)
  @smallest_size = min(@smallest_size, size)
  available =
    @blanks.screen(@file, @frontier.available, @frontier.limit, is_released and not is_active)
  may_be_old = found is not :at(_) and available <= @smallest_size
  unchecked_for = @lookout.unchecked_for(started_at)
  FileState { size, available, is_active, may_be_old, unchecked_for }
}

// Returns what a sample shows if the reader has turned out to have exited. An exit mustn't pass on
// the word of a search that's out of date, so that calls for a fresh look.
pub fn Recording.confirm_at_exit(edit self, sampled: FileState) -> FileState {
  has_writer = sampled.unchecked_for > 0s and @lookout.has_writer_now(@file, @stat)
  FileState { ..sampled, is_active: sampled.is_active or has_writer }
}

// Returns the descriptors on the file that a reader may inherit, apart from the standard streams.
pub fn Recording.shared_openings(self) -> List<Opening> {
  proc.openings(Process.pid(), @stat).filter(opening => opening.descriptor.number > 2)
}

pub fn Recording.forget_reader(edit self) { @lookout.forget_reader() }

// Whether the file looks as if its recorder left reserved space behind.
pub fn Recording.ends_in_zeros(self) -> Bool {
  claim every contents: List<u8> {
    if succeeds and holds(@file, @stat, contents) { result == has_zero_tail(contents) }
  }

  probe.ends_in_zeros(@file, @stat)
}

// Returns where a finished recording's data ends. It calls `between_reads`, which can fail to stop
// it.
pub fn Recording.find_data_end<E>(self, between_reads: fn() fails E) -> Size {
  claim never uses files except [files.read]
  claim if succeeds {
    last EndFinder.find(finder, file, stat, _) returned end
      and result == end
      and finder == @end_finder
      and file.name == @file.name
      and stat == @stat
  }

  @end_finder.find(@file, @stat, between_reads)
}

pub fn Recording.is_at(self, path: Path) -> Bool { probe.is_at(@stat, path) }

// The file is kept open, so no other can get its identity.
pub fn Recording.check_name(self, path: Path) -> Name {
  // A name that can't be followed can't lead the reader to another file either.
  named = io.stat(path) catch io.Error { reason: :denied | :link, .. } { none }
  if named is not some(other) or other.is_same_file(@stat) { return :not_taken }
  if file_details.metadata_of(@file).links > 0 { :rotated } else { :lost }
}

// Returns fewer bytes if the file has been cut short.
pub fn Recording.read(self, start: Size, end: Size) -> List<u8> {
  require start <= end
  claim every contents: List<u8> {
    if succeeds and io.holds(@file.name, contents) {
      result == contents[min(start, contents.size)..min(end, contents.size)]
    }
  }

  var bytes = List.filled(end - start, u8(0))
  count = @file.read_at(start, edit bytes)
  bytes.truncate(count)
  bytes
}
