// Notices when the recording changes behind the reader, as when the recorder starts again. The
// positions can't show that, so it keeps copies of two pieces that the reader has passed.
import ./pace { Cursor }
import ./probe { header_size }
import ./recording { Recording }

const piece_size = 4096

data Piece { start: Size, bytes: List<u8> }

pub type Trail {
  // This follows the header, so a recorder that starts again soon gets to it.
  first: Piece? = none,
  // This ends at the furthest that the reader has been, so a recorder that it has overtaken does.
  latest: Piece? = none,
}

pub fn Trail.new() -> Trail { Trail {} }

// Takes a sample of the reader's cursors, and returns whether a piece has changed since the last.
pub fn Trail.follow(edit self, recording: Recording, is_active: Bool, cursors: [Cursor]) -> Bool {
  claim if succeeds and result { is_active }

  is_overwritten = is_active and (has_changed(@first, recording) or has_changed(@latest, recording))
  if is_overwritten { self = Trail() }

  start = (cursors.map(cursor => cursor.position).max() else 0) - piece_size
  if start >= header_size {
    if @first is none { @first = copy_piece(recording, header_size) }
    if start > (@latest?.start else 0) { @latest = copy_piece(recording, start) }
  }

  is_overwritten
}

fn copy_piece(recording: Recording, start: Size) -> Piece {
  Piece { start, bytes: recording.read(start, start + piece_size) }
}

fn has_changed(piece: Piece?, recording: Recording) -> Bool {
  piece is some(was) and copy_piece(recording, was.start) != was
}
