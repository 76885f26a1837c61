// Searches all processes for the ones that write the file. A whole pass can take far longer than
// the time between samples, and the reader runs meanwhile, so each sample does a small part of one.
import system { Stat }
import ./family { Family }
import ./pace { Descriptor }
import ./proc { Opening }

const steps_per_sample = 32

// Searching without a break takes a tenth of a core, and writers seldom come and go.
const rest_between_passes = 1s

pub type Search {
  is_in_pass: Bool = false,
  pids_left: List<Int> = [],
  descriptors_left: List<Descriptor> = [],
  found: List<Descriptor> = [],
  rests_until: MonotonicTime = MonotonicTime.distant_past(),
  // When the pass that's under way began, if it's a thorough one, which looks at mappings too.
  thorough_since: MonotonicTime? = none,
  // The processes that a thorough pass has found to keep the file open by a mapping.
  mappers: List<Int> = [],
  // A writer that has had the file open ever since this time has been found, however it holds it.
  pub readonly covers: MonotonicTime = MonotonicTime.distant_past(),
}

// Makes a whole pass, so that every writer is known from the start.
pub fn Search.new(file: Stat, is_thorough: Bool = false) -> Search {
  var search = Search { thorough_since: if is_thorough { Clock.monotonic() } else { none } }
  search.begin_pass()
  while search.is_in_pass { search.step(file) }
  search
}

// Begins a thorough pass at once, or goes on with one, until it's over or `time` has passed.
pub fn Search.hurry(edit self, file: Stat, time: Duration) {
  started_at = Clock.monotonic()
  if @thorough_since is none {
    @thorough_since = started_at
    @begin_pass()
  }

  while @is_in_pass and Clock.monotonic() - started_at < time { @step(file) }
}

// Says whether a process that's known to have mapped the file still has, and isn't the reader's.
pub fn Search.has_mapper(edit self, file: Stat, edit reader: Family) -> Bool {
  var mappers = List<Int>()
  for pid in @mappers {
    if not reader.has(pid) and proc.keeps_open_by_mapping(pid, file) { mappers.push(pid) }
  }

  @mappers = mappers
  not @mappers.is_empty()
}

// Searches a little further, and returns the writers that are known and still have the file open.
// The reader isn't a writer even if it could write, or it would be waiting for itself.
pub fn Search.writers(edit self, file: Stat, edit reader: Family) -> List<Opening> {
  now = Clock.monotonic()
  for _ in 0..steps_per_sample {
    if now < @rests_until { break }
    @step(file)
  }

  var writers = List<Opening>()
  for descriptor in @found {
    if proc.inspect(descriptor, file) is some(opening) and opening.writes {
      if not reader.has(descriptor.pid) { writers.push(opening) }
    }
  }

  @found = writers.map(writer => writer.descriptor)
  writers
}

fn Search.begin_pass(edit self) {
  @is_in_pass = true
  @pids_left = proc.pids()
  @descriptors_left = []
}

fn Search.step(edit self, file: Stat) {
  if not @is_in_pass {
    @begin_pass()
  } else if @descriptors_left.pop() is some(descriptor) {
    if proc.inspect(descriptor, file)?.writes == true { @found.push_unique(descriptor) }
  } else if @pids_left.pop() is some(pid) {
    @descriptors_left = proc.descriptors(pid)
    if @thorough_since is not none and proc.keeps_open_by_mapping(pid, file) {
      @mappers.push_unique(pid)
    }
  } else {
    @is_in_pass = false
    @covers = @thorough_since.take() else @covers
    @rests_until = Clock.monotonic() + rest_between_passes
  }
}
