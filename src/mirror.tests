import file_details
import system { FakeDisk }

with Fs, Disk, FileInfo, FileControl = FakeDisk.new()

fn scan() -> (Models, List<Text>) {
  var found: Models = Map()
  others = add_images(edit found, "mirror").others_where(_ => true)
  (found, others)
}

test "images are found with their sizes, and other files are listed" {
  Fs.files["mirror/M/1.bin"] = "abc"
  Fs.files["mirror/M/2.bin"] = ""
  Fs.files["mirror/index.html"] = "hola"
  (found, others) = scan()
  expect found.keys() == ["m"]
  expect found.get("m")?.images == Map.of_pairs([("1", Image { file: "M/1.bin", bytes: 3 })])
  expect others == ["M/2.bin", "index.html"]
}

test "lost+found isn't read" {
  Fs.files["mirror/lost+found/1.bin"] = "abc"
  (found, others) = scan()
  expect found.is_empty() and others.is_empty()
}

test "a folder that can't be read is refused, since a link in it may lead to an image" {
  Fs.files["mirror/m/1.bin"] = "abc"
  Fs.files["mirror/n/1.bin"] = "de"
  Fs.denied = ["mirror/n"]
  expect scan() fails io.Error { reason: :denied, .. }
}

test "two images of one version are refused" {
  Fs.files["mirror/m/1.bin"] = "a"
  Fs.files["mirror/m/1.trx"] = "b"
  expect scan() fails Problem.same_version("m/1.bin", "m/1.trx")
}

test "a link is an image too, and the file that it leads to knows of it" {
  Fs.files["mirror/m/1.bin"] = "abc"
  Fs.files["mirror/n/2.bin"] = "de"
  file_details.make_symlink("../m/1.bin", "mirror/n/1.bin")
  file_details.make_symlink("n/1.bin", "mirror/stable")
  file_details.make_symlink("gone", "mirror/n/3.bin")
  (found, others) = scan()
  links: List<Text> = ["n/1.bin", "stable"]
  expect found.values().flat_map(model => model.images.values()) == [
    Image { file: "m/1.bin", bytes: 3, links },
    Image { file: "n/1.bin", bytes: 3, links },
    Image { file: "n/2.bin", bytes: 2 },
  ]
  expect others == ["n/3.bin", "stable"]
}

test "a link leads to its file under every name that the file has" {
  Fs.files["mirror/m/1.bin"] = "abc"
  file_details.make_hard_link("mirror/m/1.bin", "mirror/m/2.bin")
  file_details.make_symlink("m/1.bin", "mirror/stable")
  expect scan().0.get("m")?.images.values().map(image => image.links) == [["stable"], ["stable"]]
}

test "a link that could hide images is refused" {
  Fs.files["mirror/m/1.bin"] = "abc"
  Fs.files["elsewhere/2.bin"] = "de"
  file_details.make_symlink("m", "mirror/n")
  expect scan() fails Problem.folder_link("n")

  file_details.make_symlink("../../elsewhere/2.bin", "mirror/m/2.bin")
  expect scan() fails Problem.unfollowed_link("m/2.bin")
}
