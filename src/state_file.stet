// A file that one watcher has to itself, and that's always whole.
//
// The lock is on the file itself, since the program's limits can't allow a lock file beside it
// without allowing every file. A save therefore locks the new file before giving it the name, which
// `io.save` can't do.
import crc
import error
import io
import system
import unix

// The file has this, the CRC-32 of its contents, and then the contents.
const heading = "serial-watch state\n"

pub type StateFile { path: Path, locked: io.File }

// Takes the file for this watcher alone. If there's none, it's created with these contents.
pub fn StateFile.open(path: Path, contents_if_new: [u8]) -> StateFile {
  if lock_existing(path) is some(locked) {
    check_replaceable(path)
    return StateFile { path, locked }
  }

  (locked, folder) = publish(path, contents_if_new, :nothing)
  folder.sync()
  StateFile { path, locked }
}

pub fn StateFile.read(self) -> List<u8> {
  error.check(@locked.size() > 0, "it's empty")
  error.check(@locked.read_exact(0, heading.size) == heading.bytes, "it isn't a watcher's state")
  whole = @locked.read_all()
  checksum = whole.be32(heading.size) else fail error.other("it's cut short")
  contents = whole[heading.size + 4..]
  error.check(crc.crc32(0, contents) == checksum, "it's cut short or damaged")
  copy contents
}

// Replaces the contents in one step, and durably.
pub fn StateFile.save(edit self, contents: [u8]) {
  // If the file was removed or replaced, another watcher may be using its name by now.
  overwrite: system.Overwrite = if @is_in_place() {
    :writable
  } else if lock_existing(@path) is some(locked) {
    @locked = locked
    :writable
  } else {
    :nothing
  }

  (locked, folder) = publish(@path, contents, overwrite)
  @locked = locked
  folder.sync()
}

pub fn StateFile.is_in_place(self) -> Bool { leads_to(@path, @locked) }

fn leads_to(path: Path, file: io.File) -> Bool {
  io.stat(path) is some(found) and found.is_same_file(file.stat())
}

// Returns none if there's no such file.
fn lock_existing(path: Path) -> io.File? {
  error.check((try io.stat(path)).kind is :file, "it isn't a regular file")
  file = io.open_to_write(path, create: false)

  // A watcher lets go of a file once it has saved another in its place.
  error.check(try_lock(file) and leads_to(path, file), "another watcher is using it")
  file
}

fn try_lock(file: io.File) -> Bool {
  file.lock(wait: 0s) catch io.Error { reason: :busy, .. } { return false }
  true
}

// Opens the folder in which a save to this path is made, and returns it with the file's name there.
fn locate(path: Path) -> (io.File, List<u8>) {
  // The runtime still holds a link's target to the program's limits.
  target = if Disk.save_target(path) is :other(linked) { system.any_path(linked) } else { path }

  // A save would drop the slash, and make a file that the path doesn't lead to.
  error.check(not target.display().ends_with("/"), "its name ends with a slash")
  folder = match take Disk.open_to_change(:path(target)) {
    :ok(handle) => io.File.of(handle, "{path}")
    :failed(reason) => fail io.error(path, reason)
  }

  name = target.name() else fail io.error(path, :invalid)
  (folder, copy name.bytes)
}

// A save needs the right to write the folder too. Asking changes nothing, and needs no room.
fn check_replaceable(path: Path) {
  (folder, name) = locate(path)
  if FileControl.check_write_access_in(folder.handle, name, true) is :failed(reason) {
    fail io.error(path, reason)
  }
}

// Puts a new, locked file at the path. Returns it and its folder, which has yet to be synced.
fn publish(path: Path, contents: [u8], overwrite: system.Overwrite) -> (io.File, io.File) {
  // The name only ever goes to a file that's locked, and whose bytes are all on the disk.
  claim before Disk.publish(_, _, _) { fill returned _ }

  (folder, name) = locate(path)
  draft = match take Disk.draft(folder.handle, name, overwrite, none) {
    :ok(handle) => io.File.of(handle, "{path}")
    :failed(reason) => fail io.error(path, reason)
  }

  {
    fill(draft, contents)
    match Disk.publish(draft.handle, even_if_canceled: true, stays_open: true) {
      :done => {}
      :failed(reason) => fail io.error(path, reason)
      else => fail io.error(path, :busy)
    }
  } catch e {
    _ = Disk.unlink(draft.handle)
    fail e
  }

  (draft, folder)
}

fn fill(draft: io.File, contents: [u8]) {
  claim if succeeds { io.File.lock returned _ and io.File.sync returned _ }
  claim before io.File.sync(_) { io.File.add returned _ }

  draft.lock(wait: 0s)
  draft.add(concat([heading, crc.crc32(0, contents).be_bytes(), contents]))
  draft.sync()
}
