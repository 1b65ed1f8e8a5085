import system { FakeDisk }
import ./examples { model }
import ./plans

with Fs, Disk, FileInfo, FileControl = FakeDisk.new()

// These are the SHA-256 standard's own examples.
const sum_of_abc = "ba7816bf8f01cfea414140de5dae2223b00361a396177a9cb410ff61f20015ad"
const sum_of_a_million_as = "cdc76e5c9914fb9281a1c7e284d73e67f1809a48a497200e046d39ccc7112cd0"

fn check_image() { check("mirror", "m/1.bin", "mirror/m/1.bin") }

test "whatever follows the sum is ignored" (rest: List<u8>) {
  Fs.files["mirror/m/1.bin"] = "abc"
  Fs.files["mirror/m/1.bin.sha256"] = concat([each("", "\n "), sum_of_abc, " ", rest, [0xff]])
  expect check_image() succeeds
}

test "a sum is a whole word of just 64 hexadecimal digits" {
  short = sum_of_abc[..63]
  expect parse_sum(each("", " \n", short, "{short}g", "{sum_of_abc}0", "{sum_of_abc}*1.bin"))
    is none
}

test "all of a long image is checked" {
  Fs.files["mirror/m/1.bin.sha256"] = copy sum_of_a_million_as.bytes
  var contents = List.filled(1_000_000, u8('a'))
  Fs.files["mirror/m/1.bin"] = contents
  expect check_image() succeeds

  contents[999_999] = 'b'
  Fs.files["mirror/m/1.bin"] = contents
  expect check_image() fails Problem.mismatch
}

test "an image with no checksum file is trusted, and isn't read" {
  Fs.files["mirror/m/1.bin"] = "abc"
  Fs.files["mirror/m/1.sha256"] = "This name lacks the image's ending."
  Fs.denied = ["mirror/m/1.bin"]
  expect check_image() succeeds
}

test "an image is named if it or its checksum file can't be read, and the next is still checked" {
  for version in ["1", "2"] {
    Fs.files["mirror/m/{version}.bin"] = "abc"
    Fs.files["mirror/m/{version}.bin.sha256"] = copy sum_of_abc.bytes
  }

  Fs.denied = ["mirror/m/1.bin", "mirror/m/2.bin.sha256"]
  expect failures("mirror", Map.of_pairs([("m", plans.make(model("1 2", "", "?>2")))])) == [
    "m/1.bin: mirror/m/1.bin: access is denied",
    "m/2.bin: mirror/m/2.bin.sha256: access is denied",
  ]
}

test "a folder or a broken link doesn't pass for having no checksum file" {
  Fs.files["mirror/m/1.bin"] = "abc"
  io.make_folders("mirror/m/1.bin.sha256")
  expect check_image() fails io.Error { reason: :is_folder, .. }

  io.remove("mirror/m/1.bin.sha256")
  file_details.make_symlink("gone", "mirror/m/1.bin.sha256")
  expect check_image() fails io.Error { reason: :missing, .. }
}

test "an image and its checksum file can both be links" {
  Fs.files["mirror/n/1.bin"] = "abc"
  Fs.files["mirror/n/1.bin.sha256"] = copy sum_of_abc.bytes
  io.make_folders("mirror/m")
  file_details.make_symlink("../n/1.bin", "mirror/m/1.bin")
  file_details.make_symlink("../n/1.bin.sha256", "mirror/m/1.bin.sha256")
  expect check_image() succeeds

  Fs.files["mirror/n/1.bin"] = "a"
  expect check_image() fails Problem.mismatch
}

// Version 1 is in the mirror, 2 comes back, and 3 could leave.
fn failures_with_2_returning() -> List<Text> {
  all_plans: Map<Text, Plan> = Map.of_pairs([("m", plans.make(model("1 2 3", "1>2", "1>2")))])
  listing = Listing { folders: Map.of_pairs([("m", ["m"])]), irregular: [], regular: [] }
  sources: Sources = Map.of_pairs([("m/2.bin", Source.copied)])
  failures("mirror", all_plans, Incoming { cold: "cold", listing, sources })
}

test "a returning image has to match each checksum file that either place has for it" {
  Fs.files["cold/m/2.bin"] = "abc"
  sums: List<Text?> = [none, sum_of_abc, sum_of_a_million_as, "no sum"]
  (in_mirror, in_cold) = (each(0..4), each(0..4))
  if sums[in_mirror] is some(sum) { Fs.files["mirror/m/2.bin.sha256"] = copy sum.bytes }
  if sums[in_cold] is some(sum) { Fs.files["cold/m/2.bin.sha256"] = copy sum.bytes }
  named = failures_with_2_returning().map(line => "{line.cut(':').0}")
  expect named.join(", ")
    == if max(in_mirror, in_cold) < 2 { "" } else { "m/2.bin in cold storage" }
}

test "a restore checks the mirror's images only if they'd stay, and only in the mirror" {
  for file in ["mirror/m/1.bin", "cold/m/1.bin", "mirror/m/3.bin"] {
    Fs.files[file] = "abc"
    Fs.files["{file}.sha256"] = copy sum_of_a_million_as.bytes
  }

  expect failures_with_2_returning() == ["m/1.bin: it doesn't match its checksum"]

  Fs.files["mirror/m/1.bin.sha256"] = copy sum_of_abc.bytes
  expect failures_with_2_returning().is_empty()
}
