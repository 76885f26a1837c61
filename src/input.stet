// Gives the second run the same standard input as the first, from the same starting point.
import error
import exec { Stdio }
import io
import net { Conn, ConnId }
import unix { Terminal }
import ./proc { Standard }

const chunk_size = 64 << 10

pub type Source =
  | own             // Each run gets the governor's own.
  | file(Conn)      // The first run does. The second gets this, which is where the first began.
  | stream(ConnId)  // It can only be read once, so it's kept, and passed on through a pipe.

pub type Input {
  pub readonly source: Source = :own,
  pub readonly is_second_run: Bool = false,
  // What has been read of a stream, and how much of that this run has been sent.
  pub readonly kept: List<u8> = [],
  pub readonly sent: Size = 0,
  pub readonly has_ended: Bool = false,
  pub readonly has_failed: Bool = false,
  // The reader's end of this is its standard input.
  pub readonly pipe: ConnId? = none,
}
  claim @sent <= @kept.size

pub fn Input.new() -> Input { Input {} }

pub fn Input.repeatable() -> Input { Input { source: find_source() } }

fn find_source() -> Source {
  Standard { link, stat, opening } = proc.standard_input()
  is_null = io.stat("/dev/null") is some(null) and null.is_same_file(stat)
  if is_null or Terminal.is_terminal(:input) or not opening.reads or stat.kind is :folder {
    return :own
  }

  // A file stays a file, since the reader may seek in it, and it may be the recording.
  if stat.kind is :file and reopen(link, opening.position) is some(again) { return :file(again) }
  match Exec.standard_stream(:input) {
    :ok(stream) => :stream(stream)
    :failed(reason) => fail error.other("can't keep standard input for a second run: {reason}")
  }
}

// Returns none if this user may not open the file, as when another has redirected it.
fn reopen(link: Path, position: Size) -> Conn? {
  file = io.open(link.any_links()) catch io.Error { reason: :denied, .. } { return none }
  match Exec.from_file(file.handle, position) {
    :ok(again) => again
    :failed(reason) => fail file.error(reason)
  }
}

pub fn Input.for_reader(self) -> Stdio {
  match @source {
    :own => :inherit
    :file(again) => if @is_second_run { :conn(again.id()) } else { :inherit }
    :stream(_) => :pipe
  }
}

// Call this once the reader has been started with `for_reader`.
pub fn Input.connect(edit self, reader: exec.Child) { @pipe = Exec.stream(reader, :input) }

pub fn Input.rewind(edit self) {
  claim @sent == 0 and @kept == old @kept and @is_second_run
  claim @has_ended == old @has_ended and @has_failed == old @has_failed

  @is_second_run = true
  @sent = 0
  @pipe = none
}

// Passes some more of a stream to the reader, without waiting.
pub fn Input.feed(edit self) {
  // No more is read until the reader's pipe has taken all so far.
  claim before Net.read_some(_, _, _) { (old @sent) == (old @kept).size }

  // Nothing that the first run was sent is forgotten.
  claim if not @is_second_run { @kept.starts_with(old @kept) }

  // The reader only sees the end of its input at the real one.
  claim if Net.close called { @has_ended and @sent == @kept.size }

  :stream(stream) = @source else return
  pipe = @pipe else return
  if @sent == @kept.size and not @has_ended { @read_more(stream) }
  if @sent < @kept.size {
    :sent(count) = Net.write_some(pipe, @kept[@sent..]) else {
      @pipe = none  // The reader has closed its input.
      return
    }

    @sent += count
  }

  if @sent == @kept.size and @has_ended {
    Net.close(pipe)
    @pipe = none
  }
}

fn Input.read_more(edit self, stream: ConnId) {
  if @is_second_run {
    @kept = []
    @sent = 0
  }

  var chunk = List<u8>()
  chunk.reserve(chunk_size)
  match Net.read_some(stream, edit chunk, chunk_size) {
    :ok(_) => @kept.extend(chunk)
    :closed => @has_ended = true
    :broken => {
      // The pipe is left open, or the reader would take a part for the whole.
      @has_failed = true
      @pipe = none
    }
  }
}

// Returns what `feed` has to wait for: a stream to read, or one to write.
pub fn Input.awaited(self) -> (List<ConnId>, List<ConnId>) {
  (:stream(stream), some(pipe)) = (@source, @pipe) else return ([], [])
  if @sent < @kept.size { ([], [pipe]) } else { ([stream], []) }
}
