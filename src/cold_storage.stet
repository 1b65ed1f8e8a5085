// Moves images from the mirror to the same paths in cold storage. Nothing else changes any file.
import io
import ./models { Image }
import ./plans { Plan }

pub type Problem = overlaps_mirror | name_taken

pub fn Problem.message(self) -> Text {
  match self {
    :overlaps_mirror => "cold storage and the mirror have to be separate folders"
    :name_taken => "cold storage has another file of that name"
  }
}

// Both folders are open, so that a link inside one can't lead a move somewhere else.
// The mirror is locked, since two runs with different tables could each move the stepping stone
// that the other chose to keep.
pub type Mover { mirror: io.Folder, cold: io.Folder, lock: io.Lock }

// Cold storage is never created. If its disk isn't mounted, the images would only fill this one.
pub fn Mover.open(mirror: Path, cold: Path) -> Mover {
  if io.is_within(cold, mirror) or io.is_within(mirror, cold) { fail Problem.overlaps_mirror }
  folder = io.Folder.open_to_edit(mirror)
  lock = folder.lock()
  Mover { mirror: folder, cold: io.Folder.open_to_edit(cold), lock }
}

pub data Failed { image: Image, reason: Text }
pub data Outcome { moved: List<Image> = [], failed: List<Failed> = [] }

// No route needs any of these images, so it's safe to stop after any of them, or to skip one.
pub fn Mover.carry_out(self, plan: Plan, edit outcome: Outcome) {
  claim before Mover.move_image(_, image) { plan.lets_go(image) }

  for image in plan.leaving() {
    @move_image(image) catch e {
      reason = match e {
        Problem(problem) => problem.message()
        io.Error(cause) => cause.unquoted()
      }

      outcome.failed.push(Failed { image, reason })
      continue
    }

    outcome.moved.push(image)
  }
}

fn Mover.move_image(self, image: Image) {
  claim before io.Folder.rename_new(_, from, to, _, _) { from == image.file and to == image.file }

  (folder, _) = image.file.cut('/')
  @cold.make_folders(folder)
  @mirror.rename_new(image.file, image.file, into: @cold) catch io.Error { reason: :exists, .. } {
    fail Problem.name_taken
  }
}
