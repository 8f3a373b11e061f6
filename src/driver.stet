// Reads the driver's folder, which has a folder for each port.
import io
import system
import unix
import ./counters { Counter, Generation, Reading }

// A sysfs attribute is at most one page. This keeps a stray large file out of memory.
const max_file_bytes = 4096

// Why a port gave no reading.
pub type Unreadable =
  | absent  // There's no folder of that name.
  | file_error(io.Error)
  | bad_generation
  | bad_total(Counter)
  | reloading  // The generation changed while the totals were being read.

pub Unreadable is Shown {
  fn text(self) -> LogLine {
    match self {
      :absent => "its folder is gone"
      :file_error(e) => e.text()
      :bad_generation => "the file generation isn't a whole number and a newline"
      :bad_total(counter) => "the file {counter.name} isn't a 32-bit number and a newline"
      :reloading => "its generation keeps changing"
    }
  }
}

// A hidden name is left alone, so that a port's folder can be filled and then renamed into place.
pub fn may_be_port(name: Str) -> Bool { not name.is_empty() and not name.starts_with(".") }

pub fn port_names(top: Path) -> List<Text> { io.list_names(top).filter(may_be_port) }

// The name in the driver's folder that a change was to, or below.
pub fn port_of(change: unix.Change) -> Text { system.decode_file_name(change.name.cut('/').0) }

// Whether the name is a folder's, and not a link's. It may be if it can't be looked up.
pub fn may_be_folder(top: Path, name: Str) -> Bool {
  found = io.Folder.open_to_read(top).stat(name) catch _ { return true }
  found?.kind is some(:folder)
}

pub fn read_port(top: Path, name: Str) -> Reading {
  read_files(open_port(top, name)) catch io.Error(e) { fail Unreadable.file_error(e) }
}

// What can still be seen of a port that gives no reading.
pub type Glimpse = gone | generation(Generation) | nothing

pub fn glimpse_port(top: Path, name: Str) -> Glimpse {
  generation = read_generation(open_port(top, name)) catch e {
    return if e is Unreadable(:absent) { :gone } else { :nothing }
  }

  :generation(generation)
}

// A Folder follows no link and refuses a pipe, so no file can hold up the other ports.
fn open_port(top: Path, name: Str) -> io.Folder {
  io.Folder.open_to_read(top).subfolder(name) catch io.Error {
    reason: :missing | :not_folder,
    ..,
  } {
    fail Unreadable.absent
  }
}

fn read_files(folder: io.Folder) -> Reading {
  // Each total is its own file's, and all four were read between two readings of the generation.
  claim if succeeds {
    read_total never failed
      and read_total.calls.size == 4
      and every read_total(_, counter) returned total { total == result.total(counter) }
  }

  claim if succeeds {
    every counter: Counter { read_total(_, counter) called }
  }

  claim before read_total(_, _) { read_generation.calls.size == 1 }
  claim if succeeds {
    read_generation never failed
      and read_generation.calls.size == 2
      and every read_generation returned generation { generation == result.generation }
  }

  reading = Reading {
    generation: read_generation(folder),
    breaks: read_total(folder, :breaks),
    framing: read_total(folder, :framing),
    parity: read_total(folder, :parity),
    overruns: read_total(folder, :overruns),
  }

  if read_generation(folder) != reading.generation { fail Unreadable.reloading }
  reading
}

fn read_generation(folder: io.Folder) -> Generation {
  claim if succeeds {
    any io.Folder.read(_, name, _) returned contents {
      name == "generation" and spells(contents, result)
    }
  }

  parse_generation(folder.read("generation", max_file_bytes)) else fail Unreadable.bad_generation
}

fn read_total(folder: io.Folder, counter: Counter) -> u32 {
  claim if succeeds {
    any io.Folder.read(_, name, _) returned contents {
      name == counter.name and spells(contents, result)
    }
  }

  parse_total(folder.read(counter.name, max_file_bytes)) else fail Unreadable.bad_total(counter)
}

// Whether a file is complete, and has this number in decimal, with only blanks around it.
spec fn spells(contents: [u8], number: Int) -> Bool {
  contents.last() == '\n' and contents[..contents.size - 1].trim().parse_digits(10) == number
}

fn parse_generation(contents: [u8]) -> Generation? { Generation.of(try parse_line(contents)) }
fn parse_total(contents: [u8]) -> u32? { u32.of(try parse_line(contents)) }

// Without its newline a number may be unfinished, and the 1 of 105 would look like a wrap.
fn parse_line(contents: [u8]) -> Int? { (try contents.strip_suffix("\n")).trim().parse_digits(10) }
