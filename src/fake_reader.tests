// Builds what a sample shows of a reader that's one process.
import ./pace { Cursor, Descriptor }

pub fn cursor(number: Int, position: Size) -> Cursor {
  Cursor { descriptor: Descriptor { pid: 100, number }, position }
}

// The reader has the file open just once.
pub fn at(position: Size) -> List<Cursor> { [cursor(3, position)] }
