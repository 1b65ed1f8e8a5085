// Checks images against the checksum files beside them. A cut-off upload is small, so a plan would
// choose it as a stepping stone, and let a good image go.
import codec
import file_details { open_regular_file }
import io
import sha256
import ./mirror { below }
import ./models { Image }
import ./plans { Plan }

table Problem | message: Str {
  no_sum      | "its checksum file doesn't begin with a SHA-256 sum"
  mismatch    | "it doesn't match its checksum"
}

// Returns a line for each image that would stay, but fails its check.
pub fn failures(mirror: Path, all_plans: Map<Text, Plan>) -> List<Text> {
  claim if result.is_empty() {
    every _, plan in all_plans { has_passed(mirror, plan) }
  }

  claim if check never failed { result.is_empty() }

  // An image that would leave isn't checked.
  claim before check(_, image) {
    any _, plan in all_plans {
      any _, kept in plan.kept { kept == image }
    }
  }

  var lines = List<Text>()
  for _, plan in all_plans {
    for _, image in plan.kept {
      check(mirror, image) catch e {
        reason: Text = match e {
          Problem(problem) => problem.message
          io.Error(cause) => cause.unquoted()
        }

        lines.push("{image.file}: {reason}")
      }
    }
  }

  lines
}

pub spec fn has_passed(mirror: Path, plan: Plan) -> Bool {
  every _, image in plan.kept { check(mirror, image) returned _ }
}

fn check(mirror: Path, image: Image) {
  claim never uses files except [files.read]

  // An image passes only if it has no checksum file, or if that file begins with the image's sum.
  claim if succeeds {
    is_there(below(mirror, "{image.file}.sha256")) returned false
      or any io.File.read_all(checksum_file, _) returned contents {
        any sum_of(image_file) returned sum {
          was_opened(below(mirror, "{image.file}.sha256"), checksum_file)
            and was_opened(below(mirror, image.file), image_file)
            and parse_sum(contents) == sum
        }
      }
  }

  checksum_file = below(mirror, "{image.file}.sha256")
  if not is_there(checksum_file) { return }

  expected = parse_sum(open_regular_file(checksum_file).read_all()) else fail Problem.no_sum
  if sum_of(open_regular_file(below(mirror, image.file))) != expected { fail Problem.mismatch }
}

spec fn was_opened(path: Path, file: io.File) -> Bool {
  any open_regular_file(opened) returned found { opened == path and found.name == file.name }
}

// A link that leads nowhere is there, so it counts as a checksum file that can't be read. A name is
// invalid if the image's own is too long to add an ending to.
fn is_there(checksum_file: Path) -> Bool {
  io.exists(checksum_file) catch io.Error { reason: :invalid, .. } { false }
}

// It takes bytes, since the name that follows the sum needn't be UTF-8.
fn parse_sum(contents: [u8]) -> List<u8>? {
  word = try contents.words().first()
  if word.size == 64 { codec.from_hex(word) } else { none }
}

fn sum_of(file: io.File) -> List<u8> {
  var hash = sha256.Sha256.new()
  file.read_with(chunk => hash.add(chunk))
  copy hash.digest()[..]
}
