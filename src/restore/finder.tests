import file_details
import system { FakeDisk }
import ../examples

with Fs, Disk, FileInfo, FileControl = FakeDisk.new()

// The mirror has version 9 of m, and no router of the model "old" is in service.
fn search() -> Found {
  known: Models =
    Map.of_pairs([("m", examples.model("9", "", "1>9")), ("old", examples.model("9", "1>9", ""))])
  find_images(known, "cold")
}

fn scan() -> List<Image> {
  found = search()
  expect found.duplicates.is_empty()
  found.images.values().flat_map(images => images.values())
}

test "an image is found with its path and size, however its model is spelled" {
  Fs.files["cold/M /1.BIN"] = "abc"
  Fs.files["cold/m/2.img.gz"] = "de"
  expect scan() == [Image { file: "M /1.BIN", bytes: 3 }, Image { file: "m/2.img.gz", bytes: 2 }]
}

test "other files, empty files, links and the mirror's versions are ignored" {
  for file in ["1.bin", "m/1.bin.sha256", "m/.1.bin", "m/1.bin/1.bin", "m/9.bin", "m/9.img"] {
    Fs.files["cold/{file}"] = "abc"
  }

  Fs.files["cold/m/2.bin"] = ""
  Fs.files["elsewhere/3.bin"] = "abc"
  file_details.make_symlink("9.bin", "cold/m/4.bin")
  file_details.make_symlink("gone", "cold/m/5.bin")
  file_details.make_symlink("../elsewhere", "cold/M")
  expect scan().is_empty()
}

test "only the folders of models with a router in service are read" {
  for folder in ["old", "other", "m/deeper", "lost+found"] {
    Fs.files["cold/{folder}/1.bin"] = "abc"
    Fs.files["cold/{folder}/1.img"] = "abc"
  }

  for folder in ["old", "other", "lost+found"] { file_details.chmod("cold/{folder}", 0) }
  file_details.chmod("cold/m/deeper", 0)
  expect scan().is_empty()

  file_details.chmod("cold/m", 0)
  expect scan() fails io.Error { reason: :denied, .. }
}

test "every two images of one version are named, even if no router needs it" {
  for file in ["M/1.bin", "m/1.bin", "m/2.bin", "m/2.trx"] { Fs.files["cold/{file}"] = "abc" }
  lines: List<Text> = [
    "M/1.bin and m/1.bin are images of the same version in cold storage",
    "m/2.bin and m/2.trx are images of the same version in cold storage",
  ]

  expect search().duplicates == lines
}
