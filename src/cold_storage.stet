// Moves images from the mirror to the same paths in cold storage. Nothing else changes any file.
import file_details
import io
import ./mirror { repair_folder }
import ./models { Image }
import ./plans { Plan }

const chunk_bytes = 1 << 20

pub type Problem = overlaps_mirror | name_taken

pub fn Problem.message(self) -> Text {
  match self {
    :overlaps_mirror => "cold storage and the mirror have to be separate folders"
    :name_taken => "cold storage has another file of that name"
  }
}

// Both folders are open, so that a link inside one can't lead a move somewhere else.
// The mirror is locked, since two runs with different tables could each move the stepping stone
// that the other chose to keep.
pub type Mover {
  mirror: io.Folder,
  cold: io.Folder,
  mirror_path: Path,
  cold_path: Path,
  lock: io.Lock,
}

// Cold storage is never created. If its disk isn't mounted, the images would only fill this one.
pub fn Mover.open(mirror: Path, cold: Path) -> Mover {
  if io.is_within(cold, mirror) or io.is_within(mirror, cold) { fail Problem.overlaps_mirror }
  folder = io.Folder.open_to_edit(mirror)
  lock = folder.lock()
  Mover {
    mirror: folder,
    cold: io.Folder.open_to_edit(cold),
    mirror_path: mirror,
    cold_path: cold,
    lock,
  }
}

pub data Failed { image: Image, reason: Text }
pub data Outcome { moved: List<Image> = [], failed: List<Failed> = [] }

// No route needs any of these images, so it's safe to stop after any of them, or to skip one.
pub fn Mover.carry_out(self, plan: Plan, edit outcome: Outcome) {
  claim before Mover.move_image(_, image) { plan.lets_go(image) }
  claim never uses files except [Mover.move_image]

  for image in plan.leaving() {
    @move_image(image) catch e {
      reason = match e {
        Problem(problem) => problem.message()
        io.Error(cause) => cause.unquoted()
      }

      outcome.failed.push(Failed { image, reason })
      continue
    }

    outcome.moved.push(image)
  }
}

// An earlier run may have stopped between a move and its sync, and a power cut could still undo it.
pub fn Mover.sync_earlier_moves(self) {
  for entry in @mirror.list() {
    if entry.stat.kind == :folder
        and entry.name != repair_folder
        and @cold.stat(entry.name)?.kind == :folder {
      @cold.sync(entry.name)
      @mirror.sync(entry.name)
    }
  }
}

fn Mover.move_image(self, image: Image) {
  claim before io.Folder.rename_new(_, from, to, _, _) { from == image.file and to == image.file }

  // An original is only removed once its copy has been compared with it, and synced.
  claim before io.Folder.remove(_, file, _) {
    file == image.file and Mover.secure_copy(_, file) returned _
  }

  claim never uses files except [
    files.read,
    io.Folder.make_folders,
    io.Folder.rename_new,
    file_details.copy_new,
    io.Folder.sync,
    io.Folder.remove,
  ]

  @cold.make_folders(folder_of(image.file))
  @mirror.rename_new(image.file, image.file, into: @cold) catch e {
    // If the name is taken, it may be by the copy that an interrupted run made.
    if e.reason is not (:cross_device | :exists) { fail e }
    if not @cold.exists(image.file) {
      file_details.copy_new(below(@mirror_path, image.file), below(@cold_path, image.file))
    }

    @secure_copy(image.file)
    @mirror.remove(image.file)
  }
}

// Fails unless cold storage has a copy of the file that would outlast the original and a power cut.
fn Mover.secure_copy(self, file: Str) {
  claim if succeeds {
    have_same_bytes returned true and io.Folder.sync(_, file) returned _
  }

  // If one folder is mounted in both places, then the "copy" is the original.
  folder = folder_of(file)
  if @mirror.stat(folder) is some(here)
      and @cold.stat(folder) is some(there)
      and here.is_same_file(there) {
    fail Problem.overlaps_mirror
  }

  before = @mirror.stat(file)
  if not have_same_bytes(@mirror.open(file), @cold.open(file)) { fail Problem.name_taken }
  @cold.sync(file)
  @cold.sync(folder)
  if @mirror.stat(file) != before { fail @mirror.error(file, :changed) }
}

fn have_same_bytes(first: io.File, second: io.File) -> Bool {
  size = first.size()
  if second.size() != size { return false }
  for at in 0..size by chunk_bytes {
    length = min(chunk_bytes, size - at)
    chunk = first.read_exact(at, length) else fail first.error(:changed)
    if second.read_exact(at, length) != chunk { return false }
  }

  true
}

fn folder_of(file: Str) -> Str { file.cut('/').0 }

fn below(folder: Path, file: Str) -> Path {
  folder.inside(file) else panic("an image's path comes from listing the mirror")
}
