// Checks images against the checksum files beside them. A cut-off upload is small, so a plan would
// choose it as a stepping stone, and let a good image go.
import codec
import file_details { open_regular_file }
import io
import sha256
import ./layout { below }
import ./mirror { Listing }
import ./models { Image }
import ./plans { Plan }

table Problem | message: Str {
  no_sum      | "its checksum file doesn't begin with a SHA-256 sum"
  mismatch    | "it doesn't match its checksum"
}

// Returns a line for each image that would stay, but fails its check.
pub fn failures(mirror: Path, all_plans: Map<Text, Plan>) -> List<Text> {
  claim if result.is_empty() {
    every _, plan in all_plans { has_passed(mirror, plan) }
  }

  claim if check never failed { result.is_empty() }

  // An image that would leave isn't checked.
  claim before check(_, file, _) {
    any _, plan in all_plans {
      any _, kept in plan.kept { kept.file == file }
    }
  }

  var lines = List<Text>()
  for _, plan in all_plans {
    for _, image in plan.kept {
      if fault(mirror, image.file, below(mirror, image.file)) is some(reason) {
        lines.push("{image.file}: {reason}")
      }
    }
  }

  lines
}

// The same, for the plans of the mirror as a restore would leave it. `sources` gives the file in
// cold storage of each image that isn't back yet. Such an image may have a checksum file beside it
// there, and one in each of its model's folders in the mirror.
pub fn failures_after_restore(
  mirror: Path,
  cold: Path,
  listing: Listing,
  all_plans: Map<Text, Plan>,
  sources: Map<Text, Text>,
) -> List<Text> {
  claim if result.is_empty() {
    every _, plan in all_plans {
      has_passed_after_restore(mirror, cold, listing, plan, sources)
    }
  }

  claim if check never failed { result.is_empty() }
  claim before check(_, _, contents) {
    any _, plan in all_plans {
      any _, kept in plan.kept { contents == contents_of(mirror, cold, kept, sources) }
    }
  }

  var lines = List<Text>()
  for _, plan in all_plans {
    for _, image in plan.kept {
      if fault_after_restore(mirror, cold, listing, image, sources) is some(reason) {
        place = if sources.has(image.file) { " in cold storage" } else { "" }
        lines.push("{image.file}{place}: {reason}")
      }
    }
  }

  lines
}

spec fn contents_of(mirror: Path, cold: Path, image: Image, sources: Map<Text, Text>) -> Path {
  if sources.get(image.file) is some(source) {
    below(cold, source)
  } else {
    below(mirror, image.file)
  }
}

fn fault_after_restore(
  mirror: Path,
  cold: Path,
  listing: Listing,
  image: Image,
  sources: Map<Text, Text>,
) -> Text? {
  claim if result is none { has_passed_everywhere(mirror, cold, listing, image, sources) }

  source = sources.get(image.file) else return fault(mirror, image.file, below(mirror, image.file))
  contents = below(cold, source)
  if fault(mirror, image.file, contents) is some(reason) { return reason }
  if source != image.file { return none }  // It's a link that the restore mends.

  for file in listing.namesakes(image.file) {
    if fault(mirror, file, contents) is some(reason) { return "{reason} ({file}.sha256)" }
  }

  fault(cold, image.file, contents)
}

fn fault(folder: Path, file: Str, contents: Path) -> Text? {
  check(folder, file, contents) catch e {
    return match e {
      Problem(problem) => problem.message
      io.Error(cause) => cause.unquoted()
    }
  }

  none
}

pub spec fn has_passed(mirror: Path, plan: Plan) -> Bool {
  every _, image in plan.kept {
    check(mirror, image.file, below(mirror, image.file)) returned _
  }
}

pub spec fn has_passed_after_restore(
  mirror: Path,
  cold: Path,
  listing: Listing,
  plan: Plan,
  sources: Map<Text, Text>,
) -> Bool {
  every _, image in plan.kept { has_passed_everywhere(mirror, cold, listing, image, sources) }
}

spec fn has_passed_everywhere(
  mirror: Path,
  cold: Path,
  listing: Listing,
  image: Image,
  sources: Map<Text, Text>,
) -> Bool {
  if sources.get(image.file) is some(source) {
    check(mirror, image.file, below(cold, source)) returned _
      and if source == image.file {
        check(cold, image.file, below(cold, source)) returned _
          and every file in listing.namesakes(image.file) {
            check(mirror, file, below(cold, source)) returned _
          }
      }
  } else {
    check(mirror, image.file, below(mirror, image.file)) returned _
  }
}

// Checks the file at `contents` against the checksum file that `folder` has for an image at `file`.
fn check(folder: Path, file: Str, contents: Path) {
  claim never uses files except [files.read]

  // An image passes only if it has no checksum file, or if that file begins with the image's sum.
  claim if succeeds {
    is_there(below(folder, "{file}.sha256")) returned false
      or any io.File.read_all(checksum_file, _) returned listed {
        any sum_of(image_file) returned sum {
          was_opened(below(folder, "{file}.sha256"), checksum_file)
            and was_opened(contents, image_file)
            and parse_sum(listed) == sum
        }
      }
  }

  checksum_file = below(folder, "{file}.sha256")
  if not is_there(checksum_file) { return }

  expected = parse_sum(open_regular_file(checksum_file).read_all()) else fail Problem.no_sum
  if sum_of(open_regular_file(contents)) != expected { fail Problem.mismatch }
}

spec fn was_opened(path: Path, file: io.File) -> Bool {
  any open_regular_file(opened) returned found { opened == path and found.name == file.name }
}

// A link that leads nowhere is there, so it counts as a checksum file that can't be read. A name is
// invalid if the image's own is too long to add an ending to.
fn is_there(checksum_file: Path) -> Bool {
  io.exists(checksum_file) catch io.Error { reason: :invalid, .. } { false }
}

// It takes bytes, since the name that follows the sum needn't be UTF-8.
fn parse_sum(contents: [u8]) -> List<u8>? {
  word = try contents.words().first()
  if word.size == 64 { codec.from_hex(word) } else { none }
}

fn sum_of(file: io.File) -> List<u8> {
  var hash = sha256.Sha256.new()
  file.read_with(chunk => hash.add(chunk))
  copy hash.digest()[..]
}
