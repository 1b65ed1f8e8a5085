// Finds the images in the mirror's folder, and lists what else is there.
import io
import ./layout { parse_name, repair_folder }
import ./models { Image, ImageSize, Model, Models, Version, canonical }

pub type Problem = same_version(Text, Text) | folder_link(Text) | unfollowed_link(Text)

pub fn Problem.message(self) -> Text {
  match self {
    :same_version(first, second) => "{first} and {second} are images of the same version"
    :folder_link(link) => "{link} is a link to a folder, and only links to files are understood"
    :unfollowed_link(link) => "{link} is a link that can't be followed inside the mirror"
  }
}

// A regular file, or a link to one. In a link's case, `stat` is that of the file that it leads to.
data File { name: Text, stat: io.Stat, is_link: Bool }

// What the mirror has besides its images. Each list is sorted by path.
pub data Listing {
  folders: Map<Text, List<Text>>,  // each model's folders, even the empty ones, as they're spelled
  irregular: List<Text>,           // broken links, pipes and the like
  regular: List<Text>,             // other files, and the links to them or to images
}

// The files that aren't images and that `is_wanted` picks, in the order of the report.
pub fn Listing.others_where(self, is_wanted: fn(Str) -> Bool) -> List<Text> {
  @irregular.filter(file => is_wanted(file)) + @regular.filter(file => is_wanted(file))
}

// The mirror's folders for the same model as this one, however they're spelled.
pub fn Listing.spellings_of(self, folder: Str) -> List<Text> {
  @folders.get(canonical(folder)) else []
}

// The paths that an image's name has in the other folders of its model.
pub fn Listing.namesakes(self, file: Str) -> List<Text> {
  (folder, some(name)) = file.cut('/') else panic("an image is in a folder")
  @spellings_of(folder).filter(other => other != folder).map(other => "{other}/{name}")
}

// Adds the mirror's images to their models, and returns what else is there.
pub fn add_images(edit models: Models, mirror: Path) -> Listing {
  var files = List<File>(), folders = Map<Text, List<Text>>(), irregular = List<Text>()
  for entry in io.walk(mirror, enter: folder => folder != repair_folder) {
    if entry.stat.kind == :folder {
      if not entry.name.has('/') {
        folders.get_or_insert(canonical(entry.name), []).push(entry.name)
      }

      continue
    }

    is_link = entry.stat.kind == :link
    found: io.Stat? = if is_link { follow_link(entry) } else { entry.stat }
    if found is some(stat) and stat.kind == :file {
      files.push(File { name: entry.name, stat, is_link })
    } else {
      irregular.push(entry.name)
    }
  }

  var links = Map<(Int, Int), List<Text>>()
  for file in files {
    if file.is_link { links.get_or_insert(file.identity(), []).push(file.name) }
  }

  var regular = List<Text>()
  for file in files {
    // An empty file is a failed upload. As an image, it would be the cheapest stepping stone.
    (some(bytes), some((model_name, version))) = (
      ImageSize.of(file.stat.size),
      parse_name(file.name),
    ) else {
      regular.push(file.name)
      continue
    }

    image = Image { file: file.name, bytes, links: links.get(file.identity()) else [] }
    add_image(edit models, model_name, version, image)
  }

  Listing { folders, irregular, regular }
}

pub fn add_image(edit models: Models, model_name: Str, version: Version, take image: Image) {
  edit model = models.get_or_insert(model_name, Model {})
  if model.images.get(version) is some(first) { fail Problem.same_version(first.file, image.file) }
  model.images[version] = image
}

fn File.identity(self) -> (Int, Int) { (@stat.device, @stat.inode) }

// Returns none if the link leads nowhere. If images could hide behind it, nothing is safe to move.
fn follow_link(entry: io.WalkEntry) -> io.Stat? {
  stat = try (io.stat(entry.path) catch _ { fail Problem.unfollowed_link(entry.name) })
  if stat.kind == :folder { fail Problem.folder_link(entry.name) }
  stat
}
