// Checks images against the checksum files beside them. A cut-off upload is small, so a plan would
// choose it as a stepping stone, and let a good image go.
import codec
import file_details { open_regular_file }
import io
import sha256
import ./layout { below }
import ./mirror { Listing }
import ./plans { Plan }
import ./restore/forecast { Source, Sources }

table Problem | message: Str {
  no_sum      | "its checksum file doesn't begin with a SHA-256 sum"
  mismatch    | "it doesn't match its checksum"
}

// The images that a restore will add to the mirror. They aren't back yet, so they're read in
// `cold`.
pub data Incoming { cold: Path, listing: Listing, sources: Sources }

// Returns a line for each image that would stay, but fails its check. With `incoming`, the plans
// are for the mirror as that restore would leave it.
pub fn failures(
  mirror: Path,
  all_plans: Map<Text, Plan>,
  incoming: Incoming? = none,
) -> List<Text> {
  claim if result.is_empty() {
    every _, plan in all_plans { has_passed(mirror, plan, incoming) }
  }

  claim if check never failed { result.is_empty() }

  // An image that would leave isn't checked.
  claim before check(_, file, contents) {
    any _, plan in all_plans {
      any _, kept in plan.kept {
        contents == contents_of(mirror, kept.file, incoming)
          and if incoming is none { file == kept.file }
      }
    }
  }

  var lines = List<Text>()
  for _, plan in all_plans {
    for _, image in plan.kept {
      if failure(mirror, image.file, incoming) is some(line) { lines.push(line) }
    }
  }

  lines
}

fn failure(mirror: Path, file: Text, incoming: Incoming?) -> Text? {
  claim if result is none { has_passed_all_its_checks(mirror, file, incoming) }

  if incoming is some(restore) and restore.sources.get(file) is some(source) {
    "{file} in cold storage: {try restore.fault_of(mirror, file, source)}"
  } else {
    "{file}: {try fault(mirror, file, below(mirror, file))}"
  }
}

// A returning image may have a checksum file beside it in cold storage, and one in each of its
// model's folders in the mirror. A link only has the one beside it.
fn Incoming.fault_of(self, mirror: Path, file: Text, source: Source) -> Text? {
  if source is :mended_link(target) { return fault(mirror, file, below(@cold, target)) }

  contents = below(@cold, file)
  if fault(mirror, file, contents) is some(reason) { return reason }
  for namesake in @listing.namesakes(file) {
    if fault(mirror, namesake, contents) is some(reason) { return "{reason} ({namesake}.sha256)" }
  }

  fault(@cold, file, contents)
}

fn fault(folder: Path, file: Str, contents: Path) -> Text? {
  check(folder, file, contents) catch e {
    return match e {
      Problem(problem) => problem.message
      io.Error(cause) => cause.unquoted()
    }
  }

  none
}

pub spec fn has_passed(mirror: Path, plan: Plan, incoming: Incoming?) -> Bool {
  every _, image in plan.kept { has_passed_all_its_checks(mirror, image.file, incoming) }
}

spec fn has_passed_all_its_checks(mirror: Path, file: Text, incoming: Incoming?) -> Bool {
  contents = contents_of(mirror, file, incoming)
  check(mirror, file, contents) returned _
    and if incoming is some(restore) and restore.sources.get(file) is some(:copied) {
      check(restore.cold, file, contents) returned _
        and every namesake in restore.listing.namesakes(file) {
          check(mirror, namesake, contents) returned _
        }
    }
}

// Where the bytes are now of the image that will be at `file`.
spec fn contents_of(mirror: Path, file: Text, incoming: Incoming?) -> Path {
  restore = incoming else return below(mirror, file)
  match restore.sources.get(file) {
    none => below(mirror, file)
    some(:copied) => below(restore.cold, file)
    some(:mended_link(target)) => below(restore.cold, target)
  }
}

// Checks the file at `contents` against the checksum file that `folder` has for an image at `file`.
fn check(folder: Path, file: Str, contents: Path) {
  claim never uses files except [files.read]

  // An image passes only if it has no checksum file, or if that file begins with the image's sum.
  claim if succeeds {
    is_there(below(folder, "{file}.sha256")) returned false
      or any io.File.read_all(checksum_file, _) returned listed {
        any sum_of(image_file) returned sum {
          was_opened(below(folder, "{file}.sha256"), checksum_file)
            and was_opened(contents, image_file)
            and parse_sum(listed) == sum
        }
      }
  }

  checksum_file = below(folder, "{file}.sha256")
  if not is_there(checksum_file) { return }

  expected = parse_sum(open_regular_file(checksum_file).read_all()) else fail Problem.no_sum
  if sum_of(open_regular_file(contents)) != expected { fail Problem.mismatch }
}

spec fn was_opened(path: Path, file: io.File) -> Bool {
  any open_regular_file(opened) returned found { opened == path and found.name == file.name }
}

// A link that leads nowhere is there, so it counts as a checksum file that can't be read. A name is
// invalid if the image's own is too long to add an ending to.
fn is_there(checksum_file: Path) -> Bool {
  io.exists(checksum_file) catch io.Error { reason: :invalid, .. } { false }
}

// It takes bytes, since the name that follows the sum needn't be UTF-8.
fn parse_sum(contents: [u8]) -> List<u8>? {
  word = try contents.words().first()
  if word.size == 64 { codec.from_hex(word) } else { none }
}

fn sum_of(file: io.File) -> List<u8> {
  var hash = sha256.Sha256.new()
  file.read_with(chunk => hash.add(chunk))
  copy hash.digest()[..]
}
