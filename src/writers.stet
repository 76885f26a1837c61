// Tells whether anyone is writing the recording, and where. A search of /proc gives positions, but
// may be out of date. The kernel is up to date, but only says whether there's a writer at all, and
// counts the reader too.
import error
import io
import system { Stat }
import unix { FileInfo }
import ./family { Family }
import ./probe
import ./search { Search }

// How long a writer that only the kernel knows of may be the reader, caught as it closes the file.
const closing_time = 100ms

pub type Writers =
  | at(Positions)  // where each writer will next write
  | hidden         // The file is open for writing, but there's no position to go by.
  | closed

pub type Positions = List<Size> where it.size > 0

// What the kernel's word shows of whether the file is open for writing.
type Answer = open | closed | unknown

pub type Lookout {
  search: Search,
  // When the kernel last said that nobody had the file open for writing.
  closed_at: MonotonicTime = MonotonicTime.distant_past(),
  // Whether the reader has had the file open for writing, which the kernel would count too.
  is_shared_with_reader: Bool = false,
  // Since when the kernel has told of a writer after the release, with none to be seen.
  unexplained_since: MonotonicTime? = none,
}

// Refuses a file that could never be seen to be finished. `path` is only for the message.
pub fn Lookout.new(file: io.File, stat: Stat, path: Path) -> Lookout {
  var search = Search(stat), nobody = Family(none)

  // Another user's recorder can't be seen in /proc, and would be taken to have finished.
  if ask_kernel(file, stat) is :unknown {
    fail error.other(
      "can't tell whether {path.display()} is being written. It has to be on a local disk, and belong to this user unless that's root"
    )
  }

  if search.writers(stat, edit nobody).any(writer => writer.descriptor.pid == Process.pid()) {
    fail error.other(
      "{path.display()} would never be closed, since this program has inherited it open for writing"
    )
  }

  Lookout { search }
}

// `stat` only tells the file from others. A writer that appends is at `size`.
pub fn Lookout.find_writers(
  edit self,
  file: io.File,
  stat: Stat,
  size: Size,
  edit reader: Family,
  is_released: Bool,
) -> Writers {
  // Every writer that the search knows of counts, and so does one that only the kernel knows of.
  claim if succeeds {
    last Search.writers returned openings
      and if result is :at(positions) {
        positions.size == openings.size and every index, writer in openings {
          positions[index] == if writer.appends { size } else { writer.position }
        }
      } else {
        openings.is_empty()
      }
  }

  claim if succeeds and result is not :at(_) {
    last Lookout.ask_about_others returned answer
      and (result is :hidden)
        == (answer is :open or (answer is :unknown and Search.has_mapper returned true))
  }

  // Nothing but the kernel's own word counts as that.
  claim @closed_at == old @closed_at or Lookout.ask_about_others returned :closed

  openings = @search.writers(stat, edit reader)
  positions = openings.map(writer => if writer.appends { size } else { writer.position })
  if Positions.of(positions) is some(known) { return :at(known) }
  match @ask_about_others(file, stat, edit reader, is_released) {
    :open => :hidden
    :unknown => if @search.has_mapper(stat, edit reader) { :hidden } else { :closed }
    :closed => {
      @closed_at = Clock.monotonic()
      :closed
    }
  }
}

// Returns how long before `now` a writer may have opened the file, and have yet to be found.
pub fn Lookout.unchecked_for(self, now: MonotonicTime) -> Duration {
  max(now - max(@closed_at, @search.covers), 0s)
}

// Spends up to `time` on a thorough search, which can stand in for the kernel's word.
pub fn Lookout.hurry(edit self, stat: Stat, time: Duration) { @search.hurry(stat, time) }

// Says whether anyone has the file open for writing just now. Call it once the reader has gone.
pub fn Lookout.has_writer_now(edit self, file: io.File, stat: Stat) -> Bool {
  match ask_kernel(file, stat) {
    :open => true
    :closed => false
    :unknown => {
      var nobody = Family(none)
      @search = Search(stat, is_thorough: true)
      not @search.writers(stat, edit nobody).is_empty() or @search.has_mapper(stat, edit nobody)
    }
  }
}

// Once the reader has gone, any writer that the kernel tells of is someone else.
pub fn Lookout.forget_reader(edit self) { @is_shared_with_reader = false }

// Asks the kernel about writers other than the reader. It knows of ones that the search has yet to
// find, or never will, such as one that has only a mapping of the file.
fn Lookout.ask_about_others(
  edit self,
  file: io.File,
  stat: Stat,
  edit reader: Family,
  is_released: Bool,
) -> Answer {
  since = @unexplained_since.take() else Clock.monotonic()
  answer = ask_kernel(file, stat)
  if answer is not :open { return answer }
  if not @is_shared_with_reader { @is_shared_with_reader = reader.can_write(stat) }
  if @is_shared_with_reader { return :unknown }
  if not is_released { return :open }

  // The reader may have closed the file since the kernel was asked. That would only have delayed
  // the release, but now it would spoil the result.
  if reader.latest.is_empty() { return ask_kernel(file, stat) }
  @unexplained_since = since
  if Clock.monotonic() - since >= closing_time { :open } else { :unknown }
}

// The kernel is asked by name, so it can't tell of a file that no longer has one.
fn ask_kernel(file: io.File, stat: Stat) -> Answer {
  name = match FileInfo.real_path_of(file.handle) {
    :ok(name) => name
    :failed(:missing | :not_folder) => return :unknown
    :failed(reason) => fail file.error(reason)
  }

  path = system.any_path(name)
  is_open = io.is_open_for_writing(path)

  // The answer was about another file, or none, if this one has just been renamed.
  if not probe.is_at(stat, path) { return :unknown }
  match is_open {
    some(true) => :open
    some(false) => :closed
    none => :unknown
  }
}
