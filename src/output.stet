// Holds the first run's standard output in memory, until it's known whether the run counts.
import exec { Stdio }
import io
import net { ConnId }
import unix { Process }
import ./pace { Descriptor }
import ./proc
import ./spool { Spool }

const chunk_size = 64 << 10

pub type Output {
  // The most that may be held. With none, the output goes straight through.
  pub readonly limit: Size?,
  pub readonly held: List<u8> = [],
  pub readonly is_dropped: Bool = false,
  // The reader prints to this file, or else to its end of the pipe.
  pub readonly spool: Spool? = none,
  pub pipe: ConnId? = none,
  pub readonly has_failed: Bool = false,
}
  claim @held.size <= (@limit else 0)

pub fn Output.new(limit: Size?) -> Output { Output { limit } }

// The reader prints to a file just if it would have without --rerun. A file isn't safe in place of
// a pipe, since `> /dev/stdout` would empty it.
pub fn Output.holding(limit: Size) -> Output {
  claim if succeeds { result.limit == limit }

  link: Path = "/proc/self/fd/1"
  stat = io.stat(link.any_links()) else fail io.error(link, :missing)
  if stat.kind is not :file { return Output(limit) }
  opening = proc.inspect(Descriptor { pid: Process.pid(), number: 1 }, stat)
    else fail io.error(link, :missing)
  Output { limit, spool: Spool(opening.appends) }
}

pub fn Output.for_reader(self) -> Stdio {
  if @limit is none { return :inherit }
  if @spool is some(spool) { :conn(spool.stream.id()) } else { :pipe }
}

// What the reader still prints is read and thrown away, so that it can clean up.
pub fn Output.drop(edit self) {
  @held = []
  @is_dropped = true
}

fn Output.add(edit self, chunk: [u8]) {
  // Exactly the limit is fine, and a part is never kept as if it were the whole.
  claim @is_dropped == ((old @is_dropped) or (old @held).size + chunk.size > (@limit else 0))
  claim @held == if @is_dropped { [] } else { (old @held) + chunk }

  if @is_dropped or chunk.size > (@limit else 0) - @held.size {
    @drop()
  } else {
    @held.extend(chunk)
  }
}

// Takes some of what the reader has printed, without waiting, and returns whether there was any.
pub fn Output.collect(edit self) -> Bool {
  claim Net.read_some.calls.size <= 1
  claim every Net.read_some(_, chunk, _) returned answer {
    (@is_dropped or @held == (old @held) + chunk)
      and (answer is not :broken or @has_failed)
      and result == (answer is :ok(count) and count > 0)
  }

  pipe = @pipe else return false
  var chunk = List<u8>()
  chunk.reserve(chunk_size)
  answer = Net.read_some(pipe, edit chunk, chunk_size)
  @add(chunk)
  if answer is :ok(count) { return count > 0 }
  if answer is :broken { @has_failed = true }
  @pipe = none
  false
}

// Drops the output if it has outgrown the spool. Nothing tells of that, so call this often.
pub fn Output.check_spool(edit self) {
  claim @limit == old @limit

  {
    if @spool is some(spool) and spool.has_overflowed(@limit else 0) { @drop() }
    if @is_dropped and @spool is some(spool) { spool.clear() }
  } catch _ {
    @has_failed = true
  }
}

// Call this once the reader has exited. It doesn't wait for the pipe to close, since the reader may
// have passed it to a program that lives on.
pub fn Output.collect_rest(edit self) {
  claim @limit == old @limit
  claim if succeeds { @is_dropped or last Output.collect returned false }

  // The spool isn't read any sooner, since the reader may seek in it.
  claim if succeeds and @spool is not none and not @is_dropped {
    last Spool.empty returned printed and @held.starts_with((old @held) + printed)
  }

  @check_spool()
  if @spool is some(spool) and not @is_dropped { @add(spool.empty(@limit else 0)) }
  while not @is_dropped and @collect() {}
}

pub fn Output.print(self) {
  claim if succeeds { io.write_stdout(@held) returned _ }
  claim io.write_stdout.calls.size <= 1

  io.write_stdout(@held)
}
