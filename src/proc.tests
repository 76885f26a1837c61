import system { FakeDisk }
import ./fake_proc { appending, map, new_file, open, reading, thread, updating, writing }

with Fs, Disk, FileInfo, FileControl = FakeDisk.new()

const third = Descriptor { pid: 70, number: 3 }

fn access(flags: Str) -> (Bool, Bool, Bool) {
  opening = parse_info(third, "pos:\t0\nflags:\t{flags}\n") else panic("it's well formed")
  (opening.reads, opening.writes, opening.appends)
}

test access {
  reading     => (true, false, false)
  writing     => (false, true, false)
  updating    => (true, true, false)
  appending   => (false, true, true)
  "012000000" => (false, false, false)
}

test "a descriptor is only reported if it's open on the file" {
  file = new_file("day", "fish")
  _ = new_file("other", "eel")
  open(70, 3, "day", reading, 5_000_000_000)
  open(70, 4, "other", reading, 2)
  expect pids() == [70]
  expect descriptors(70).map(each => each.number) == [3, 4]
  expect inspect(third, file)?.position == 5_000_000_000
  expect inspect(Descriptor { pid: 70, number: 4 }, file) is none
}

test "a process that has gone has nothing open" {
  expect descriptors(70) == []
  expect inspect(third, new_file("day", "fish")) is none
}

test "a descriptor isn't taken to be closed because /proc was too busy to show it" {
  file = new_file("day", "fish")
  open(70, 3, "day", writing, 4)
  Fs.list.answer_next(:timed_out)
  expect descriptors(70) fails io.Error { reason: :busy, .. }
  Fs.read.answer_next(:timed_out)
  expect inspect(third, file) fails io.Error { reason: :busy, .. }
}

test "a position that makes no sense is a failure" {
  file = new_file("day", "fish")
  open(70, 3, "day", reading, each(-1, Int.max_value()))
  expect inspect(third, file) fails io.Error { reason: :invalid, .. }
}

test "a process is seen through whichever of its threads is left" {
  file = new_file("day", "fish")
  live = each(70..73)
  for id in 70..73 { thread(70, id, has_ended: id != live) }
  open(live, 3, "day", reading, 2)
  expect descriptors(70) == [third]
  expect inspect(third, file)?.position == 2
  expect openings(70, file).map(opening => opening.descriptor) == [third]
}

test "what's seen through a thread that's ending may be only a part, and doesn't count" {
  file = new_file("day", "fish")
  thread(70, 70, has_ended: true)
  thread(70, 71, has_ended: false)
  open(70, 3, "day", reading, 1)
  for number in [3, 4] { open(71, number, "day", reading, number) }
  expect openings(70, file).map(opening => opening.position) == [3, 4]
}

test "a mapping isn't taken for this file's because it has the same inode on another disk" {
  file = new_file("a day", "fish")
  map(70, "a day", file, 0o600)
  expect keeps_open_by_mapping(70, file)
  map(70, "gone", file, 0o600)
  expect keeps_open_by_mapping(70, Stat { ..file, device: 0xfe00 })
  expect not keeps_open_by_mapping(70, Stat { ..file, device: 0x801 })
}
