// Holds the first run's standard output in memory, until it's known whether the run counts.
import exec { Stdio }
import io
import net { ConnId }
import ./proc { Standard }
import ./spool { Spool }

const chunk_size = 64 << 10

// Where the reader prints to.
pub type Sink =
  | own            // It's the governor's own standard output, so nothing is held.
  | pipe(ConnId?)  // This is the governor's end, from the reader's start until it's closed.
  | spool(Spool)

pub type Output {
  pub readonly sink: Sink = :own,
  // The most that may be held.
  pub readonly limit: Size = 0,
  pub readonly held: List<u8> = [],
  pub readonly is_dropped: Bool = false,
  pub readonly has_failed: Bool = false,
}
  claim @held.size <= @limit
  claim @sink is not :own or @limit == 0

pub fn Output.new() -> Output { Output {} }

// The reader prints to a file just if it would have without --rerun. A file isn't safe in place of
// a pipe, since `> /dev/stdout` would empty it.
pub fn Output.holding(limit: Size) -> Output {
  claim if succeeds { result.hold() == limit }

  Standard { stat, opening, .. } = proc.standard_output()
  Output {
    sink: if stat.kind is :file { :spool(Spool(opening.appends)) } else { :pipe(none) },
    limit,
  }
}

// The `--hold` that applies to it, or none if it goes straight through.
pub spec fn Output.hold(self) -> Size? {
  if @sink is :own { none } else { @limit }
}

pub fn Output.for_reader(self) -> Stdio {
  match @sink {
    :own => :inherit
    :pipe(_) => :pipe
    :spool(spool) => :conn(spool.stream.id())
  }
}

// Call this once the reader has been started with `for_reader`.
pub fn Output.connect(edit self, reader: exec.Child) {
  if @sink is :pipe(_) { @sink = :pipe(Exec.stream(reader, :output)) }
}

// Says whether `collect` or `check_spool` has anything to do.
pub fn Output.needs_carrying(self) -> Bool { @sink is :pipe(some(_)) | :spool(_) }

// What the reader still prints is read and thrown away, so that it can clean up.
pub fn Output.drop(edit self) {
  @held = []
  @is_dropped = true
}

fn Output.add(edit self, chunk: [u8]) {
  // Exactly the limit is fine, and a part is never kept as if it were the whole.
  claim @is_dropped == ((old @is_dropped) or (old @held).size + chunk.size > @limit)
  claim @held == if @is_dropped { [] } else { (old @held) + chunk }

  if @is_dropped or chunk.size > @limit - @held.size { @drop() } else { @held.extend(chunk) }
}

// Takes some of what the reader has printed, without waiting, and returns whether there was any.
pub fn Output.collect(edit self) -> Bool {
  claim Net.read_some.calls.size <= 1
  claim every Net.read_some(_, chunk, _) returned answer {
    (@is_dropped or @held == (old @held) + chunk)
      and (answer is not :broken or @has_failed)
      and result == (answer is :ok(count) and count > 0)
  }

  :pipe(some(pipe)) = @sink else return false
  var chunk = List<u8>()
  chunk.reserve(chunk_size)
  answer = Net.read_some(pipe, edit chunk, chunk_size)
  @add(chunk)
  if answer is :ok(count) { return count > 0 }
  if answer is :broken { @has_failed = true }
  @sink = :pipe(none)
  false
}

// Drops the output if it has outgrown the spool. Nothing tells of that, so call this often.
pub fn Output.check_spool(edit self) {
  claim @hold() == (old self).hold()

  {
    if @sink is :spool(spool) and spool.has_overflowed(@limit) { @drop() }
    if @is_dropped and @sink is :spool(spool) { spool.clear() }
  } catch _ {
    @has_failed = true
  }
}

// Call this once the reader has exited. It doesn't wait for the pipe to close, since the reader may
// have passed it to a program that lives on.
pub fn Output.collect_rest(edit self) {
  claim @hold() == (old self).hold()
  claim if succeeds { @is_dropped or last Output.collect returned false }

  // The spool isn't read any sooner, since the reader may seek in it.
  claim if succeeds and @sink is :spool(_) and not @is_dropped {
    last Spool.take_printed returned printed and @held.starts_with((old @held) + printed)
  }

  @check_spool()
  if @sink is :spool(spool) and not @is_dropped { @add(spool.take_printed(@limit)) }
  while not @is_dropped and @collect() {}
}

pub fn Output.print(self) {
  claim if succeeds { io.write_stdout(@held) returned _ }
  claim io.write_stdout.calls.size <= 1

  io.write_stdout(@held)
}
