// Builds a /proc on a fake disk, and processes on a fake machine.
import file_details
import io
import system { Stat }
import unix { ProcessInfo }

pub const reading = "0100000"
pub const writing = "0100001"
pub const updating = "0100002"
pub const appending = "0102001"

// Gives a process a descriptor for the file /here/NAME, or moves the one that it has.
pub fn open(pid: Int, number: Int, name: Str, flags: Str, position: Int) {
  io.make_folders("/proc/{pid}/fd")
  io.make_folders("/proc/{pid}/fdinfo")
  close(pid, number)
  file_details.make_symlink(system.any_path("/here/{name}"), "/proc/{pid}/fd/{number}")
  io.save("/proc/{pid}/fdinfo/{number}", "pos:\t{position}\nflags:\t{flags}\nmnt_id:\t28\n")
}

pub fn close(pid: Int, number: Int) {
  io.remove("/proc/{pid}/fd/{number}")
  io.remove("/proc/{pid}/fdinfo/{number}")
}

// Gives a process a mapping of the file /here/NAME, whose link has this mode.
pub fn map(pid: Int, name: Str, file: Stat, mode: Int) {
  io.make_folders("/proc/{pid}/map_files")
  io.save("/proc/{pid}/maps", "00400000-00401000 r--s 00000000 fe:00 {file.inode}   /here/{name}\n")
  io.save("/proc/{pid}/map_files/400000-401000", "")
  file_details.chmod("/proc/{pid}/map_files/400000-401000", mode)
}

// Lists a process in /proc, and returns what the machine should say of it.
pub fn process(pid: Int, parent: Int) -> ProcessInfo {
  io.make_folders("/proc/{pid}/fd")
  ProcessInfo { name: "process", parent, memory: none, start_time: 1000 + pid }
}

// Gives a listed process a state, such as "T" for stopped, and an awkward name.
pub fn set_state(
  pid: Int,
  parent: Int,
  state: Str,
  terminal: Int = 0,
  exit_code: Int = 0,
  is_hidden: Bool = false,
) {
  stack = if is_hidden { 0 } else { 140734865627040 }
  fields = "{state} {parent} 7 7 {terminal} {"0 ".repeat(20)}{stack} {"0 ".repeat(23)}{exit_code}"
  io.save("/proc/{pid}/stat", concat(["{pid} (a) T 1 (", [u8(0xff)], ") {fields}\n"]))
}

// Lists a thread of a process. Give it descriptors as if it were a process itself.
pub fn thread(pid: Int, id: Int, has_ended: Bool) {
  io.make_folders("/proc/{pid}/task/{id}")
  flags = if has_ended { 4227084 } else { 4194368 }
  io.save("/proc/{pid}/task/{id}/stat", "{id} (a) R 1 7 7 0 -1 {flags} 0\n")
}

pub fn new_file(name: Str, contents: [u8]) -> Stat {
  io.save("/here/{name}", contents)
  io.stat("/here/{name}") else panic("it was just saved")
}
