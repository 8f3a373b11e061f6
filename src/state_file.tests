import file_details
import system { FakeDisk }

with Fs, Disk, FileInfo, FileControl = FakeDisk.new()

fn refusal(path: Path) -> Text? {
  _ = StateFile.open(path, "").read() catch e { return "{e}" }
  none
}

test "a file is created, and then has what was last saved" {
  expect StateFile.open("state", "new").read() == "new".bytes
  var file = StateFile.open("state", "ignored")
  expect file.read() == "new".bytes
  file.save("saved")
  _ = take file
  expect StateFile.open("state", "ignored").read() == "saved".bytes
  expect Fs.files.keys() == ["state"]
}

test "a file that's cut short or changed anywhere is refused, and left as it was" {
  _ = StateFile.open("state", "contents")
  var bad = io.read("state")
  at = each(0..bad.size)
  if each(true, false) { bad.truncate(at) } else { bad[at] ^= 1 }
  io.save("state", bad)
  expect refusal("state") is not none and io.read("state") == bad
}

test "a file that's in use is refused under any name, before and after each save" {
  file_details.make_symlink("state", "link")
  var file = StateFile.open(each<Path>("state", "link"), "")
  for _ in 0..3 {
    expect refusal("state") == "another watcher is using it"
    expect refusal("link") == "another watcher is using it"
    file.save("saved")
  }
}

test "a file that's removed is created again, unless another watcher has taken its name" {
  var first = StateFile.open("state", "")
  io.remove("state")
  first.save("first")
  expect refusal("state") == "another watcher is using it"

  io.remove("state")
  second = StateFile.open("state", "second")
  expect first.save("first") fails _
  expect second.is_in_place() and second.read() == "second".bytes
  _ = take second
  first.save("first")
  expect first.is_in_place() and first.read() == "first".bytes
}

test "a save that fails at any point leaves one file, which is whole and still locked" {
  var file = StateFile.open("state", "old")
  Fs.failing_changes = [each(0..10)]
  file.save("new") catch _ {}
  Fs.failing_changes = []
  expect refusal("state") == "another watcher is using it" and Fs.files.keys() == ["state"]
  _ = take file
  expect StateFile.open("state", "").read().utf8() is some("old" | "new")
}

test "a power cut at any point of a save leaves the old contents or the new" {
  var file = StateFile.open("state", "old")
  Disk.power_loss_after = each(0..10)
  file.save("new") catch _ {}
  _ = take file
  Disk.restart(each(0..10))
  expect StateFile.open("state", "").read().utf8() is some("old" | "new")
}
