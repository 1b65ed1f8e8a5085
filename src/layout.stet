// How the mirror and cold storage are both laid out. An image has the same path below either one,
// as in MODEL/VERSION.bin.
import ./models { Version, canonical }

const image_endings: List<Text> = [
  ".bin", ".img", ".img.gz", ".itb", ".npk", ".tar", ".tar.gz", ".trx", ".ubi",
]

// The top of a disk has this folder, which only root may read.
pub const repair_folder = "lost+found"

// Returns the model and the version that a path stands for, if it names an image.
pub fn parse_name(file: Str) -> (Text, Version)? {
  [folder, name] = file.split('/').list() else return none
  if folder.starts_with(".") or name.starts_with(".") { return none }
  lower_name = name.lower_ascii()
  ending = try image_endings.first_where(each_ending => lower_name.ends_with(each_ending))
  (canonical(folder), canonical(lower_name.trim_suffix(ending)))
}

pub fn folder_of(file: Str) -> Str { file.cut('/').0 }

// `top` is the mirror or cold storage.
pub fn below(top: Path, file: Str) -> Path {
  top.inside(file) else panic("a file's path comes from listing the mirror or cold storage")
}
