import system { FakeDisk }
import ./examples { model }
import ./plans

with Fs, Disk, FileInfo, FileControl = FakeDisk.new()

// These are the SHA-256 standard's own examples.
const sum_of_abc = "ba7816bf8f01cfea414140de5dae2223b00361a396177a9cb410ff61f20015ad"
const sum_of_a_million_as = "cdc76e5c9914fb9281a1c7e284d73e67f1809a48a497200e046d39ccc7112cd0"

fn check_image() { check("mirror", Image { file: "m/1.bin", bytes: 3 }) }

test "whatever follows the sum is ignored" (rest: List<u8>) {
  Fs.files["mirror/m/1.bin"] = "abc"
  Fs.files["mirror/m/1.bin.sha256"] = concat([each("", "\n "), sum_of_abc, " ", rest, [0xff]])
  expect check_image() succeeds
}

test "a sum is a whole word of just 64 hexadecimal digits" {
  short = sum_of_abc[..63]
  expect parse_sum(each("", " \n", short, "{short}g", "{sum_of_abc}0", "{sum_of_abc}*1.bin"))
    is none
}

test "all of a long image is checked" {
  Fs.files["mirror/m/1.bin.sha256"] = copy sum_of_a_million_as.bytes
  var contents = List.filled(1_000_000, u8('a'))
  Fs.files["mirror/m/1.bin"] = contents
  expect check_image() succeeds

  contents[999_999] = 'b'
  Fs.files["mirror/m/1.bin"] = contents
  expect check_image() fails Problem.mismatch
}

test "an image with no checksum file is trusted, and isn't read" {
  Fs.files["mirror/m/1.bin"] = "abc"
  Fs.files["mirror/m/1.sha256"] = "This name lacks the image's ending."
  Fs.denied = ["mirror/m/1.bin"]
  expect check_image() succeeds
}

test "an image is named if it or its checksum file can't be read, and the next is still checked" {
  for version in ["1", "2"] {
    Fs.files["mirror/m/{version}.bin"] = "abc"
    Fs.files["mirror/m/{version}.bin.sha256"] = copy sum_of_abc.bytes
  }

  Fs.denied = ["mirror/m/1.bin", "mirror/m/2.bin.sha256"]
  expect failures("mirror", Map.of_pairs([("m", plans.make(model("1 2", "", "?>2")))])) == [
    "m/1.bin: mirror/m/1.bin: access is denied",
    "m/2.bin: mirror/m/2.bin.sha256: access is denied",
  ]
}

test "a folder or a broken link doesn't pass for having no checksum file" {
  Fs.files["mirror/m/1.bin"] = "abc"
  io.make_folders("mirror/m/1.bin.sha256")
  expect check_image() fails io.Error { reason: :is_folder, .. }

  io.remove("mirror/m/1.bin.sha256")
  file_details.make_symlink("gone", "mirror/m/1.bin.sha256")
  expect check_image() fails io.Error { reason: :missing, .. }
}

test "an image and its checksum file can both be links" {
  Fs.files["mirror/n/1.bin"] = "abc"
  Fs.files["mirror/n/1.bin.sha256"] = copy sum_of_abc.bytes
  io.make_folders("mirror/m")
  file_details.make_symlink("../n/1.bin", "mirror/m/1.bin")
  file_details.make_symlink("../n/1.bin.sha256", "mirror/m/1.bin.sha256")
  expect check_image() succeeds

  Fs.files["mirror/n/1.bin"] = "a"
  expect check_image() fails Problem.mismatch
}
