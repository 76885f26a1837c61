// Single looks at the recording's file, which remember nothing and judge nothing.
import io
import system { Stat }

// A recorder may fill in or update this much at the start of the file, whenever it likes.
pub const header_size = 64 << 10

// Data seldom has this many zeros in a row, and space is seldom reserved in smaller amounts.
pub const suspicious_zeros = 4096

pub fn size_of(file: io.File, stat: Stat) -> Size {
  Size.of(stat.size) else fail file.error(:too_large)
}

pub fn is_at(file: Stat, path: Path) -> Bool {
  io.stat(path) is some(named) and named.is_same_file(file)
}

// Bytes that the file doesn't have count as zeros.
pub fn is_blank(file: io.File, start: Size, count: Size) -> Bool {
  claim every contents: List<u8> {
    if succeeds and io.holds(file.name, contents) {
      result == is_zero(contents, start, start + count)
    }
  }

  var bytes = List.filled(count, u8(0))
  size = file.read_at(start, edit bytes)
  bytes[..size].all(byte => byte == 0)
}

pub fn ends_in_zeros(file: io.File, stat: Stat) -> Bool {
  claim every contents: List<u8> {
    if succeeds and holds(file, stat, contents) { result == has_zero_tail(contents) }
  }

  size = size_of(file, stat)
  size >= suspicious_zeros and is_blank(file, size - suspicious_zeros, suspicious_zeros)
}

// The file has had these contents at each read, and had their size at `stat`.
pub spec fn holds(file: io.File, stat: Stat, contents: [u8]) -> Bool {
  io.holds(file.name, contents) and contents.size == stat.size
}

pub spec fn is_zero(contents: [u8], start: Int, end: Int) -> Bool {
  every index, byte in contents {
    if start <= index < end { byte == 0 }
  }
}

pub spec fn has_zero_tail(contents: [u8]) -> Bool {
  contents.size >= 4096 and is_zero(contents, contents.size - 4096, contents.size)
}
