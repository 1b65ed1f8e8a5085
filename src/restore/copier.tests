import file_details
import system { FakeDisk }

fn disk_with_a_stored_image() -> FakeDisk {
  var disk = FakeDisk.new()
  disk.folders["mirror"] = true
  disk.folders["mirror/m"] = true
  disk.files["cold/m/1.bin"] = "abc"
  disk
}

with Fs, Disk, FileInfo, FileControl = disk_with_a_stored_image()

fn restore() {
  Copier.open("mirror", "cold").restore_image(Image { file: "m/1.bin", bytes: 3 })
}

fn restored_file() -> io.File { io.open("mirror/m/1.bin") }

test "an image comes back with its mode, whatever the umask, but never sets a user ID" {
  (mode, expected) = each((0o664, 0o664), (0o400, 0o400), (0o4777, 0o777))
  file_details.chmod("cold/m/1.bin", mode)
  restore()
  expect file_details.metadata_of(restored_file()).mode == expected
  expect restored_file().read_all() == "abc".bytes and io.list_names("mirror/m") == ["1.bin"]
}

test "it keeps its group if the user may give it that, and its mode in any case" {
  file_details.chmod("cold/m/1.bin", 0o664)
  file_details.chown("cold/m/1.bin", none, 33)
  is_root = each(true, false)
  if not is_root { Fs.user = 1000 }
  restore()
  found = file_details.metadata_of(restored_file())
  expect found.mode == 0o664 and (found.group == 33) == is_root
}

test "it comes back to a disk that has no modes, or that takes root for nobody" {
  if each(true, false) { Fs.fixed_mode = 0o755 } else { Fs.mapped_user = 65534 }
  restore()
  expect restored_file().read_all() == "abc".bytes
}

test "a file that has taken the image's name meanwhile isn't replaced" {
  Fs.files["mirror/m/1.bin"] = "upload"
  expect restore() fails io.Error { reason: :exists, .. }
  expect io.read_text("mirror/m/1.bin") == "upload" and io.list_names("mirror/m") == ["1.bin"]
}

test "an image whose size has changed since it was chosen doesn't come back" {
  Fs.files["cold/m/1.bin"] = copy each("", "ab", "abcd").bytes
  expect restore() fails io.Error { reason: :changed, .. }
}

test "nor does one that's still being written" {
  _upload = io.open_to_write("cold/m/1.bin")
  expect restore() fails Problem.being_written
}

test "a failed copy leaves the folder as it was" {
  Fs.free_bytes = 2
  expect restore() fails io.Error { reason: :full, .. }
  expect io.list_names("mirror/m").is_empty()
}

test "a folder that has gone meanwhile isn't made again" {
  io.remove("mirror/m")
  expect restore() fails io.Error { reason: :missing, .. }
  expect not io.exists("mirror/m")
}

test "a file or a link in the place of the model's folder stays as it is" {
  io.remove("mirror/m")
  if each(true, false) {
    Fs.files["mirror/m"] = "notes"
  } else {
    file_details.make_symlink("../cold/m", "mirror/m")
  }

  before = copy Fs.files
  expect restore() fails io.Error { .. }
  expect Fs.files == before and io.exists("mirror/m")
}
