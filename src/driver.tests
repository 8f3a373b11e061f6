import system { FakeDisk }

fn disk_with_one_port() -> FakeDisk {
  var disk = FakeDisk.new()
  for (file, contents) in [
    ("generation", "7\n"),
    ("breaks", "1\n"),
    ("framing", "2\n"),
    ("parity", " 3\r\n"),
    ("overruns", "4294967295\n"),
  ] {
    disk.write_file("driver/ttyS0/{file}", contents)
  }

  disk
}

with Fs, Disk, FileInfo, FileControl = disk_with_one_port()

test "a port's five files make a reading" {
  expect read_port("driver", "ttyS0")
    == Reading { generation: 7, breaks: 1, framing: 2, parity: 3, overruns: 4_294_967_295 }
}

test "every total reads back" (total: u32) { expect parse_total("{total}\n") == total }

test "anything but one 32-bit number is refused" {
  line = each("", "-1", "+1", "1.0", "0x10", "1 2", "1\n2", "4294967296", "99999999999999999999")
  Fs.write_file("driver/ttyS0/parity", "{line}\n")
  expect read_port("driver", "ttyS0") fails Unreadable.bad_total(:parity)
}

test "a file that's only partly written is refused" {
  Fs.write_file("driver/ttyS0/parity", each("", "1", "105"))
  expect read_port("driver", "ttyS0") fails Unreadable.bad_total(:parity)
}

test "a generation isn't limited to 32 bits, but has to be a number" {
  expect parse_generation("4294967296\n") == 4_294_967_296
  Fs.write_file("driver/ttyS0/generation", each("", "7", "-1\n", "new\n", "99999999999999999999\n"))
  expect read_port("driver", "ttyS0") fails Unreadable.bad_generation
}

test "a missing file spoils the reading" {
  io.remove("driver/ttyS0/framing")
  expect read_port("driver", "ttyS0") fails Unreadable.file_error(io.Error { reason: :missing, .. })
}

test "a name that's missing, or is a plain file, isn't a port" {
  Fs.write_file("driver/version", "1.0")
  expect read_port("driver", each("ttyS1", "version")) fails Unreadable.absent
}

test "hidden names aren't listed" {
  Fs.write_file("driver/.ttyS1/breaks", "0")
  expect port_names("driver") == ["ttyS0"]
}
