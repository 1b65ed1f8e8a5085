// Works out what the mirror will hold after a restore, without changing it. An image that comes
// back may also mend the broken links that lead to it.
import file_details
import io
import system
import ../layout { below, parse_name }
import ../mirror { Listing, Problem, add_image }
import ../models { Image, Model, Models }

// How the mirror gains an image in a restore.
pub type Source =
  | copied             // It's copied from the same path in cold storage.
  | mended_link(Text)  // It's a link that's broken until the image at this path is back.

// The source of each image that the mirror gains, by its path.
pub type Sources = Map<Text, Source>

// The mirror as a restore will leave it.
pub data Forecast { models: Models, listing: Listing, sources: Sources }

// Returns what a run will read once these images are back. It's all in the same order too, since
// that's the order of the report, and it settles the ties between routes.
pub fn after_restore(
  mirror: Path,
  models: Models,
  listing: Listing,
  returning: [Image],
) -> Forecast {
  var mended = Map<Text, List<Text>>()
  for link in listing.irregular {
    if returning.any(image => image.file == link) { continue }  // That refuses the restore.
    file = destination(mirror, link) catch _ { fail Problem.unfollowed_link(link) }
    mended.get_or_insert(file else continue, []).push(link)
  }

  var images = List<Image>(), sources: Sources = Map(), working = Set<Text>()
  for image in returning {
    links = mended.get(image.file) else []
    working.extend(links)
    images.push(Image { ..image, links })
    sources[image.file] = :copied
    for link in links.filter(file => parse_name(file) is not none) {
      images.push(Image { file: link, bytes: image.bytes, links })
      sources[link] = :mended_link(image.file)
    }
  }

  var after: Models = Map()
  for _, model in models { images += model.images.values() }
  for image in images.sorted_by(each_image => each_image.file[..]) {
    (model_name, version) = parse_name(image.file) else panic("an image is named as one")
    add_image(edit after, model_name, version, image)
  }

  for name, model in models {
    edit same_model = after.get_or_insert(name, Model {})
    same_model.upgrades = model.upgrades
    same_model.routers = model.routers
  }

  Forecast { models: after, listing: listing_after(listing, working, sources), sources }
}

// A link that has come to work is a regular file, unless it's one of the new images.
fn listing_after(listing: Listing, working: Set<Text>, sources: Sources) -> Listing {
  Listing {
    ..listing,
    irregular: listing.irregular.filter(file => not working.has(file) and not sources.has(file)),
    regular: (listing.regular + working.keys()).filter(file => not sources.has(file)).sorted(),
  }
}

// The path below the mirror at which a link, or a chain of them, looks for its file.
fn destination(mirror: Path, link: Str) -> Text? {
  var file: Text = link
  while file_details.metadata(below(mirror, file), follow: false)?.kind == :link {
    target = system.decode_file_name(file_details.link_target(below(mirror, file)))
    if target.split('/').last() is some("" | "." | "..") { return none }  // Only a folder will do.

    plain = plain_path(target)
    path = if target.starts_with("/") {
      try (plain.strip_prefix("{io.real_path(mirror)}/")
        else plain.strip_prefix("{plain_path(mirror.display())}/"))
    } else if file.cut_last('/') is (folder, some(_)) {
      "{folder}/{plain}"
    } else {
      plain
    }

    file = file_details.resolve_inside_text(mirror, path, :keep_link) catch e {
      if e.reason is :missing | :not_folder { return none }
      fail e
    }
  }

  file
}

// The same path with no `.` in it, and no doubled or final slash.
fn plain_path(path: Str) -> Text {
  names = path.split('/').filter(name => name != "" and name != ".").join("/")
  if path.starts_with("/") { "/{names}" } else { names }
}
