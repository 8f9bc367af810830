import file_details
import system { FakeDisk }

test "a folder is emptied whatever the old launch did to it, and no link is followed"
    with Fs, Disk, FileInfo, FileControl = FakeDisk.new() {
  for folder in ["top", "data"] { io.make_folders("./{folder}") }
  io.save("data/precious", "")
  var scratch = Scratch.create("top", ["db"])
  match each("filled", "removed", "linked") {
    "filled" => {
      io.make_folders("top/db/.hidden/deep")
      file_details.make_symlink("../../data", "top/db/link")
    }
    "removed" => io.remove("top/db")
    else => {
      io.remove("top/db")
      file_details.make_symlink("../data", "top/db")
    }
  }

  scratch.mark_stale("db")
  scratch.prepare("db", [("db.conf", "")])
  expect io.list_names("top/db") == ["db.conf"] and io.list_names("data") == ["precious"]
}
