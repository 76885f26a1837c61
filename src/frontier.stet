// Works out how much of the file may be data, as opposed to space that's reserved for it.
//
// Data ends at the writer's position, whatever the file's size. That isn't enough, since a writer
// may move through its reserved space to fill it with zeros, or append beyond it. So zeros only
// count once some other byte follows them. blanks.stet then looks at the zeros in between.
import ./writers { Writers }

// The most that one sample reads. A longer run of zeros is crossed over several samples, so that
// none of them is late.
const window_size = 256 << 10

pub type Frontier {
  // The bytes before this offset may be data. A blank among them can still keep them back.
  pub readonly available: Size = 0,
  // The search for the last byte that isn't zero goes backward, and has got this far.
  pub readonly window_end: Size = 0,
  // The writers have been through all of the bytes before this offset.
  pub readonly limit: Size = 0,
  // The file's size, if the writers were short of it when they were last seen.
  pub readonly reserved_to: Size? = none,
}
  claim @available <= @window_end <= @limit

pub fn Frontier.new() -> Frontier { Frontier {} }

// Takes a sample of the file. Its size has to be read before the writers' positions, or a file that
// grew in between would seem to have reserved space.
pub fn Frontier.observe(edit self, size: Size, writers: Writers) {
  claim @available <= @limit <= size
  claim @available <= old @available

  // Nothing counts that a writer has yet to reach.
  claim if writers is :at(positions) {
    every position in positions { @limit <= position }
  }

  claim if writers is :at(positions) { @limit == size or positions.has(@limit) }

  // Reserved space doesn't turn into data because its writer is out of sight.
  claim if writers is :at(_) and @limit < size { @reserved_to == some(size) }
  claim if writers is not :at(_) { @reserved_to == old @reserved_to }
  claim if writers is :hidden { @limit <= old @limit }
  claim if writers is :closed and (old @reserved_to) is some(end) and size >= end {
    @limit <= old @limit
  }

  limit = match writers {
    :at(positions) => min(size, positions.min() else panic("there's always a position"))
    :hidden => min(size, @limit)
    :closed => if @has_reserve(size) { min(size, @limit) } else { size }
  }

  if writers is :at(_) {
    @reserved_to = if limit < size { size } else { none }
  }

  @limit = limit
  @available = min(@available, limit)
  if not (@available < @window_end <= limit) { @window_end = limit }
}

// A recorder gives its reserved space back by cutting the file short.
fn Frontier.has_reserve(self, size: Size) -> Bool { @reserved_to is some(end) and size >= end }

// Takes the byte just before `available`, if the file still has it. The data ended in one that
// isn't zero, so a zero there means that the space has been cleared since, and the search starts
// again.
pub fn Frontier.recheck(edit self, last_byte: u8?) {
  claim @available == if last_byte is some(byte) and byte != 0 { old @available } else { 0 }
  claim @limit == old @limit and @reserved_to == old @reserved_to

  if last_byte is none or last_byte == 0 { @available = 0 }
}

// The bytes to pass to `confirm` run from here to `window_end`.
pub fn Frontier.window_start(self) -> Size { max(@available, @window_end - window_size) }

// Takes in the window's bytes, up to the last one that isn't zero. There may be fewer than
// the window has room for, if the file has just been cut short.
pub fn Frontier.confirm(edit self, window: [u8]) {
  require window.size <= @window_end - @window_start()
  spec start = (old @window_start())
  claim @limit == old @limit and @reserved_to == old @reserved_to

  // The data never grows to end in a zero, and no other byte in the window is left out.
  claim @available == old @available
    or (start < @available <= start + window.size and window[@available - start - 1] != 0)
  claim every index, byte in window { byte == 0 or start + index < @available }

  from = @window_start()
  if window.find_last_where(byte => byte != 0) is some(index) {
    @available = from + index + 1
    @window_end = @available
  } else {
    @window_end = from
  }
}
