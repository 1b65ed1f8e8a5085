// Finds the images in the mirror's folder, where each is named as in MODEL/VERSION.bin.
import io
import ./models { Image, ImageSize, Model, Models, Version, canonical }

const image_endings: List<Text> = [
  ".bin", ".img", ".img.gz", ".itb", ".npk", ".tar", ".tar.gz", ".trx", ".ubi",
]

pub type Problem = same_version(Text, Text)

pub fn Problem.message(self) -> Text {
  match self {
    :same_version(first, second) => "{first} and {second} are images of the same version"
  }
}

// Returns the model and the version that a path below the mirror stands for, if it names an image.
fn parse_name(file: Str) -> (Text, Version)? {
  [folder, name] = file.split('/').list() else return none
  if folder.starts_with(".") or name.starts_with(".") { return none }
  lower_name = name.lower_ascii()
  ending = try image_endings.first_where(each_ending => lower_name.ends_with(each_ending))
  (canonical(folder), canonical(lower_name.trim_suffix(ending)))
}

// Adds the mirror's images to their models, and returns the names of the files that aren't images.
pub fn add_images(edit models: Models, mirror: Path) -> List<Text> {
  var others = List<Text>()
  for entry in io.walk(mirror, enter: below => below != "lost+found") {
    if entry.stat.kind == :folder { continue }

    // An empty file is a failed upload. As an image, it would be the cheapest stepping stone of
    // all.
    if entry.stat.kind == :file
        and ImageSize.of(entry.stat.size) is some(bytes)
        and parse_name(entry.name) is some((model_name, version)) {
      edit model = models.get_or_insert(model_name, Model {})
      if model.images.get(version) is some(first) {
        fail Problem.same_version(first.file, entry.name)
      }

      model.images[version] = Image { file: entry.name, bytes }
    } else {
      others.push(entry.name)
    }
  }

  others
}
