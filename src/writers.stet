// Searches all processes for the ones that write the file. A whole pass can take far longer than
// the time between samples, and the reader runs meanwhile, so each sample does a small part of one.
import system { Stat }
import ./family { Family }
import ./pace { Descriptor }
import ./proc { Opening }

const steps_per_sample = 32

// Searching without a break takes a tenth of a core, and writers seldom come and go.
const rest_between_passes = 1s

pub type Search {
  is_in_pass: Bool = false,
  pids_left: List<Int> = [],
  descriptors_left: List<Descriptor> = [],
  found: List<Descriptor> = [],
  rests_until: MonotonicTime = MonotonicTime.distant_past(),
  // How many passes have been completed.
  pub readonly passes: Size = 0,
}

// Makes a whole pass, so that the first sample has every writer.
pub fn Search.new(file: Stat) -> Search {
  var search = Search {}
  while search.passes == 0 { search.step(file) }
  search
}

// Searches a little further, and returns the writers that are known and still have the file open.
// The reader isn't a writer even if it could write, or it would be waiting for itself.
pub fn Search.writers(edit self, file: Stat, edit reader: Family) -> List<Opening> {
  now = Clock.monotonic()
  for _ in 0..steps_per_sample {
    if now < @rests_until { break }
    @step(file)
  }

  var writers = List<Opening>()
  for descriptor in @found {
    if proc.inspect(descriptor, file) is some(opening) and opening.writes {
      if not reader.has(descriptor.pid) { writers.push(opening) }
    }
  }

  @found = writers.map(writer => writer.descriptor)
  writers
}

fn Search.step(edit self, file: Stat) {
  if not @is_in_pass {
    @is_in_pass = true
    @pids_left = proc.pids()
  } else if @descriptors_left.pop() is some(descriptor) {
    if proc.inspect(descriptor, file)?.writes == true { @found.push_unique(descriptor) }
  } else if @pids_left.pop() is some(pid) {
    @descriptors_left = proc.descriptors(pid)
  } else {
    @is_in_pass = false
    @passes += 1
    @rests_until = Clock.monotonic() + rest_between_passes
  }
}
