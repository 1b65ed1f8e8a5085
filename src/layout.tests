test "an image's path gives its model and version" {
  expect parse_name("wdr3600/23.05.5.bin") == ("wdr3600", "23.05.5")
  expect parse_name("APU2/1.0-RC1.IMG.GZ") == ("apu2", "1.0-rc1")
}

// These are written out from README.md, so that a slip in `image_endings` shows.
test "each ending that the README lists makes an image" {
  ending = each(".bin", ".img", ".img.gz", ".itb", ".npk", ".tar", ".tar.gz", ".trx", ".ubi")
  expect parse_name("m/7.1{ending}") == ("m", "7.1")
  expect parse_name(" M / 7.1A {ending.upper_ascii()}") == ("m", "7.1a")
  expect parse_name("m/7.1{ending}{each(".sha256", ".sig", ".asc", ".part")}") is none
}

test "no other ending does" { expect image_endings.size == 9 }

test "other paths aren't images" {
  name = each("1.bin", "m/1/a.bin", "m/1.bin.sha256", "m/.bin", "m/._1.bin", ".git/1.bin", "m/1")
  expect parse_name(name) is none
}
