// What a move to cold storage and a copy back from it have in common.
import io
import ./models { Image }

pub type Problem = overlaps_mirror | name_taken | being_written

pub fn Problem.message(self) -> Text {
  match self {
    :overlaps_mirror => "cold storage and the mirror have to be separate folders"
    :name_taken => "cold storage has another file of that name"
    :being_written => "it's still being written"
  }
}

pub fn check_separate(mirror: Path, cold: Path) {
  if io.is_within(cold, mirror) or io.is_within(mirror, cold) { fail Problem.overlaps_mirror }
}

pub data Failed { image: Image, reason: Text }
pub data Outcome { done: List<Image> = [], failed: List<Failed> = [] }

// Transfers each image, even after one has failed, and records how it went. It's inline so that
// the callers' claims about `transfer` can be proved.
pub inline fn Outcome.try_each(
  edit self,
  images: [Image],
  transfer: fn(Image) fails Problem | io.Error,
) {
  for image in images {
    transfer(image) catch e {
      reason = match e {
        Problem(problem) => problem.message()
        io.Error(cause) => cause.unquoted()
      }

      @failed.push(Failed { image, reason })
      continue
    }

    @done.push(image)
  }
}

pub spec fn was_opened(folder: io.Folder, file: Str, opened: io.File) -> Bool {
  any io.Folder.open(parent, path) returned found {
    parent.name == folder.name and path == file and found.name == opened.name
  }
}
