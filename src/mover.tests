import system { FakeDisk }

with Fs, Disk, FileInfo, FileControl = FakeDisk.new()

fn move(mover: Mover) { mover.move_image(Image { file: "m/1.bin", bytes: 3 }) }

// The fake disk can't mount one folder in two places, so this builds the Mover that `open` would.
test "if the mirror is also mounted as cold storage, the only copy stays" {
  Fs.files["mirror/m/1.bin"] = "abc"
  mirror = io.Folder.open_to_edit("mirror")
  lock = mirror.lock()
  cold = io.Folder.open_to_edit("mirror")
  mover = Mover { mirror, cold, lock }
  expect move(mover) fails Problem.overlaps_mirror
  expect io.read_text("mirror/m/1.bin") == "abc"
}

// An earlier run leaves this if it's killed on a disk that renames by linking and then removing.
test "a second name for the file in cold storage is a copy" {
  Fs.files["mirror/m/1.bin"] = "abc"
  io.make_folders("cold/m")
  file_details.make_hard_link("mirror/m/1.bin", "cold/m/1.bin")
  move(Mover.open("mirror", "cold"))
  expect not io.exists("mirror/m/1.bin") and io.read_text("cold/m/1.bin") == "abc"
}

test "a link in cold storage isn't a copy" {
  Fs.files["mirror/m/1.bin"] = "abc"
  io.make_folders("cold")
  if each(true, false) {
    file_details.make_symlink("../mirror/m", "cold/m")
  } else {
    io.make_folders("cold/m")
    file_details.make_symlink("../../mirror/m/1.bin", "cold/m/1.bin")
  }

  expect move(Mover.open("mirror", "cold")) fails io.Error { reason: :link, .. }
  expect io.read_text("mirror/m/1.bin") == "abc"
}

// The run that made it may have been killed before its sync, or someone may have copied it by hand.
test "a copy that's already there is synced before the original goes" {
  Fs.files["mirror/m/1.bin"] = "abc"
  io.make_folders("cold")
  Fs.mount("cold")
  io.make_folders("cold/m", durable: false)
  io.save("cold/m/1.bin", "abc", durable: false)
  move(Mover.open("mirror", "cold"))
  Disk.restart(each(0..20))
  expect not io.exists("mirror/m/1.bin") and io.read_text("cold/m/1.bin") == "abc"
}

test "a file that differs by one byte isn't a copy, whichever chunk that's in" {
  original = List.filled(chunk_bytes + 2, u8(7))
  var other = copy original
  other[each(0, chunk_bytes - 1, chunk_bytes, chunk_bytes + 1)] = 8
  Fs.files["mirror/m/1.bin"] = original
  Fs.files["cold/m/1.bin"] = other
  expect move(Mover.open("mirror", "cold")) fails Problem.name_taken
  expect io.exists("mirror/m/1.bin")
}

test "an upload that has stalled stays in the mirror, and moves once it's whole" {
  io.make_folders("mirror/m")
  io.make_folders("cold")
  if each(true, false) { Fs.mount("cold") }
  mover = Mover.open("mirror", "cold")
  {
    upload = io.open_to_write("mirror/m/1.bin")
    upload.add("a")
    expect move(mover) fails Problem.being_written
    upload.add("bc")
  }

  expect io.read_text("mirror/m/1.bin") == "abc" and not io.exists("cold/m/1.bin")
  move(mover)
  expect io.read_text("cold/m/1.bin") == "abc"
}

fn put_on_separate_disks() {
  Fs.files["mirror/m/1.bin"] = "abc"
  io.make_folders("cold")
  Fs.mount("cold")
}

test "a disk that has no modes, or that takes root for nobody, doesn't stop a move" {
  put_on_separate_disks()
  file_details.chown("mirror/m/1.bin", 33, 33)
  file_details.chmod("mirror/m/1.bin", 0o640)
  if each(true, false) { Fs.fixed_mode = 0o755 } else { Fs.mapped_user = 65534 }
  move(Mover.open("mirror", "cold"))
  expect not io.exists("mirror/m/1.bin") and io.read_text("cold/m/1.bin") == "abc"
}

test "nor does one that refuses to set an owner or a mode" {
  put_on_separate_disks()
  reason: system.FsError = each(:denied, :unsupported, :invalid)
  for _ in 0..2 {
    FileControl.chown_in.answer_next(:failed(reason))
    FileControl.chmod_in.answer_next(:failed(reason))
  }

  move(Mover.open("mirror", "cold"))
  expect not io.exists("mirror/m/1.bin") and io.read_text("cold/m/1.bin") == "abc"
}

test "an image keeps its time on another disk" {
  put_on_separate_disks()
  long_ago = system.FileTime.of(Moment.from_seconds(1_000_000_000))
  file_details.set_times("mirror/m/1.bin", long_ago, long_ago)
  move(Mover.open("mirror", "cold"))
  expect io.stat("cold/m/1.bin")?.modified == long_ago
}
