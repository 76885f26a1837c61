// Reads from /proc which processes have a file open, and where they are in it. Any process can exit
// or close a descriptor at any moment, so that's never a failure.
import file_details
import io
import system { Stat }
import unix { Process, SignalKind }
import ./pace { Descriptor }

// The flags of open(2), which are the same on x86-64, arm64 and RISC-V.
const access_mode_mask = 0o3
const read_only = 0o0
const write_only = 0o1
const append_flag = 0o2000
const path_only_flag = 0o10000000

const owner_may_write = 0o200

// The kernel's PF_EXITING, which a thread gets before it lets go of its memory and descriptors.
const exiting_flag = 0x4

// A descriptor that's open on the file.
pub data Opening {
  descriptor: Descriptor,
  position: Size,
  reads: Bool,
  writes: Bool,
  appends: Bool,
}

// One of the governor's own standard streams. `link` opens its file again.
pub data Standard { link: Path, stat: Stat, opening: Opening }

// A process's place and state. One that has exited has these until it's waited for.
pub data Status {
  parent: Int,
  is_stopped: Bool,
  // The number of its controlling terminal, or 0 if it has none.
  terminal: Int,
  // The signal that stopped it. That's forgotten once its parent has heard of it, and may be
  // hidden.
  stop_signal: SignalKind?,
  // Whether this user may not look into it, as with a set-user-ID program such as sudo.
  is_hidden: Bool,
}

pub fn pids() -> List<Int> { numbers_in("/proc") }

// There are none if the process has gone, or if this user may not look at it.
pub fn descriptors(pid: Int) -> List<Descriptor> {
  through_live_thread(pid, thread => descriptors_through(thread, pid))
}

// Returns the process's descriptors that are open on this file, under whatever name.
pub fn openings(pid: Int, file: Stat) -> List<Opening> {
  through_live_thread(pid, thread => {
    descriptors_through(thread, pid).filter_map(each => inspect_through(thread, each, file))
  })
}

// Returns none unless the descriptor is open on this file, under whatever name.
pub fn inspect(descriptor: Descriptor, file: Stat) -> Opening? {
  // Nearly all of a machine's descriptors are for other files, and one look shows that.
  if target(descriptor.pid, descriptor) is some(other) and not other.is_same_file(file) {
    return none
  }

  through_live_thread(descriptor.pid, thread => inspect_through(thread, descriptor, file))
}

pub fn standard_input() -> Standard { standard(0, "/proc/self/fd/0") }
pub fn standard_output() -> Standard { standard(1, "/proc/self/fd/1") }

// Unlike another process's descriptor, this one can't go away, so it fails if it's missing.
fn standard(number: Int, link: Path) -> Standard {
  stat = io.stat(link.any_links()) else fail io.error(link, :missing)
  opening =
    inspect(Descriptor { pid: Process.pid(), number }, stat) else fail io.error(link, :missing)
  Standard { link, stat, opening }
}

// /proc/PID shows a process through its main thread, and has no descriptors or mappings once that
// has ended. Each other thread has such a folder too, though it isn't listed. So this passes `look`
// the id of one thread after another, until one outlives the look or none is left.
fn through_live_thread<R, E>(pid: Int, look: fn(Int) -> R fails E | io.Error) -> R {
  var thread = pid
  loop {
    found = look(thread)
    if is_live(pid, thread) { return found }
    thread = find_live_thread(pid) else return found
  }
}

// The threads that are listed may all start others and end, so it goes on until nothing changes.
fn find_live_thread(pid: Int) -> Int? {
  var previous = List<Int>()
  loop {
    threads = numbers_in_sight("/proc/{pid}/task")
    if threads == previous { return none }
    if threads.first_where(thread => is_live(pid, thread)) is some(live) { return live }
    previous = threads
  }
}

fn is_live(pid: Int, thread: Int) -> Bool {
  path: Path = "/proc/{pid}/task/{thread}/stat"
  line = read_if_in_sight(path) else return false
  flags = stat_fields(line).get(6)?.to_int() else fail io.error(path, :invalid)
  (flags & exiting_flag) == 0
}

fn descriptors_through(thread: Int, pid: Int) -> List<Descriptor> {
  numbers_in_sight("/proc/{thread}/fd").map(number => Descriptor { pid, number })
}

fn inspect_through(thread: Int, descriptor: Descriptor, file: Stat) -> Opening? {
  // The number may be reused at any moment, and the position would then be another file's.
  claim before io.read_text(_, _) { leads_to(thread, descriptor, file) returned true }
  claim if succeeds and result is not none {
    after io.read_text returned _ { leads_to(thread, descriptor, file) returned true }
  }

  if not leads_to(thread, descriptor, file) { return none }
  path: Path = "/proc/{thread}/fdinfo/{descriptor.number}"
  info = io.read_text(path) catch e {
    if not is_out_of_sight(e) { fail e }
    return none
  }

  if not leads_to(thread, descriptor, file) { return none }
  parse_info(descriptor, info) else fail io.error(path, :invalid)
}

// Returns none if the process has gone, or if this user may not look at it.
pub fn status(pid: Int) -> Status? {
  line = try through_live_thread(pid, thread => read_if_in_sight("/proc/{thread}/stat"))
  parse_status(line) else fail io.error("/proc/{pid}/stat", :invalid)
}

// One that has exited isn't alive, even if nobody has waited for it.
pub fn is_alive(pid: Int) -> Bool { find_live_thread(pid) is not none }

// Says whether a SIGSTOP has taken hold of every thread. One that can't be interrupted just now, as
// in vfork, will stop before it does anything else.
pub fn has_halted(pid: Int) -> Bool {
  for thread in numbers_in_sight("/proc/{pid}/task") {
    line = read_if_in_sight("/proc/{pid}/task/{thread}/stat") else continue
    if stat_fields(line).first() is some(state) and (state == "R" or state == "S") { return false }
  }

  true
}

// Says whether the process has a descriptor for /dev/tty, which is how a program asks its user.
pub fn has_opened_terminal(pid: Int) -> Bool {
  terminal = io.stat("/dev/tty") else return false
  not openings(pid, terminal).is_empty()
}

// Says whether the process has mapped the file through a descriptor that could write. The mapping
// then keeps the file open for writing, even if it's only read and the descriptor has been closed.
pub fn keeps_open_by_mapping(pid: Int, file: Stat) -> Bool {
  through_live_thread(pid, thread => has_mapping_that_writes(thread, file))
}

fn has_mapping_that_writes(thread: Int, file: Stat) -> Bool {
  maps = read_if_in_sight("/proc/{thread}/maps") else return false
  for line in maps.split('\n') {
    [addresses, _, _, device, inode, ..] = line.words().list() else continue
    if inode.to_int() != file.inode { continue }

    // Another disk may have that inode too. On Btrfs, the device isn't the one that stat gives.
    if device != device_name(file) and not names_file(line, file) { continue }

    // The link's own mode says how the file was opened.
    name = mapping_name(addresses) else fail io.error("/proc/{thread}/maps", :invalid)
    link = file_details.metadata("/proc/{thread}/map_files/{name}", follow: false) catch e {
      if not is_out_of_sight(e) { fail e }
      none
    }

    if link is some(found) and (found.mode & owner_may_write) != 0 { return true }
  }

  false
}

// Writes the file's device as maps does, from the bits that makedev(3) packs it into.
fn device_name(file: Stat) -> Text {
  major = (file.device >> 8) & 0xfff
  minor = (file.device & 0xff) | ((file.device >> 12) & 0xfff00)
  "{major.hex(2)}:{minor.hex(2)}"
}

// A line of maps ends with the name of what's mapped.
fn names_file(line: [u8], file: Stat) -> Bool {
  start = line.find('/') else return false
  name = line[start..].utf8() else return false
  found = io.stat(system.any_path(name)) catch _ { none }  // It may be any other program's file.
  found?.is_same_file(file) == true
}

// The addresses are padded with zeros in maps, but not in map_files.
fn mapping_name(addresses: [u8]) -> Text? {
  (start, end) = (try addresses.utf8()).cut('-')
  "{(try start.parse_digits(16)).hex(1)}-{(try (try end).parse_digits(16)).hex(1)}"
}

fn read_if_in_sight(path: Path) -> List<u8>? {
  io.read(path) catch e {
    if not is_out_of_sight(e) { fail e }
    none
  }
}

fn numbers_in(folder: Path) -> List<Int> { io.list_names(folder).filter_map(name => name.to_int()) }

fn numbers_in_sight(folder: Path) -> List<Int> {
  numbers_in(folder) catch e {
    if not is_out_of_sight(e) { fail e }
    []
  }
}

// A process that exits during a call gives ESRCH, which is reported as :other.
fn is_out_of_sight(error: io.Error) -> Bool { error.reason is :missing | :denied | :other }

fn leads_to(thread: Int, descriptor: Descriptor, file: Stat) -> Bool {
  target(thread, descriptor) is some(found) and found.is_same_file(file)
}

fn target(thread: Int, descriptor: Descriptor) -> Stat? {
  link: Path = "/proc/{thread}/fd/{descriptor.number}"

  // Other programs' files can fail in any way, as on a mount that has lost its server.
  io.stat(link.any_links()) catch _ { none }
}

fn parse_info(descriptor: Descriptor, info: Str) -> Opening? {
  position = try Size.of(try number_after("pos:", info, 10))
  flags = try number_after("flags:", info, 8)
  mode = flags & access_mode_mask
  Opening {
    descriptor,
    position,
    reads: mode != write_only and (flags & path_only_flag) == 0,
    writes: mode != read_only,
    appends: (flags & append_flag) != 0,
  }
}

// The line is "PID (NAME) STATE PARENT ...", and the name may have any bytes. This returns the
// fields after the name, which proc_pid_stat(5) numbers from 3.
fn stat_fields(line: [u8]) -> List<[u8]> {
  (_, some(rest)) = line.cut_last(')') else return []
  rest.words().list()
}

fn parse_status(line: [u8]) -> Status? {
  fields = stat_fields(line)
  [state, parent, _, _, terminal, ..] = fields else return none
  stack_address = try fields.get(25)
  exit_code = try fields.get(49)
  is_stopped = state == "T"
  Status {
    parent: try parent.to_int(),
    is_stopped,
    terminal: try terminal.to_int(),
    stop_signal: if is_stopped { SignalKind.of_number(try exit_code.to_int()) } else { none },
    is_hidden: stack_address == "0",
  }
}

fn number_after(label: Str, info: Str, radix: Int) -> Int? {
  require 2 <= radix <= 36

  for line in info.lines() {
    if line.strip_prefix(label) is some(value) {
      return Int.of(try value.trim().parse_digits(radix))
    }
  }

  none
}
