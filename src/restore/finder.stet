// Finds the images in cold storage that a restore could bring back.
import io
import ../layout { parse_name, repair_folder }
import ../mirror
import ../models { Image, ImageSize, Images, Models, canonical }

// `duplicates` has a line for each image that's of the same version as an earlier one, and so isn't
// among `images`. Any of those refuses a restore.
pub data Found { images: Map<Text, Images>, duplicates: List<Text> }

// Returns the images, by model, of the versions that the mirror lacks. Only the folders of models
// with a router in service are read, so that the rest of cold storage can't stop a restore.
pub fn find_images(models: Models, cold: Path) -> Found {
  var found = Map<Text, Images>(), lines = List<Text>()
  for entry in io.walk(cold, enter: folder => is_in_service(models, folder)) {
    if entry.stat.kind != :file { continue }
    bytes = ImageSize.of(entry.stat.size) else continue
    (name, version) = parse_name(entry.name) else continue
    if models.get(name) is some(model) and model.images.has(version) { continue }

    edit images = found.get_or_insert(name, Map())
    if images.get(version) is some(first) {
      lines.push("{mirror.Problem.same_version(first.file, entry.name).message()} in cold storage")
    } else {
      images[version] = Image { file: entry.name, bytes }
    }
  }

  Found { images: found, duplicates: lines }
}

fn is_in_service(models: Models, folder: Str) -> Bool {
  not folder.has('/')
    and folder != repair_folder
    and models.get(canonical(folder)) is some(model)
    and not model.routers.is_empty()
}
