// Moves images from the mirror to the same paths in cold storage. Nothing else removes an image.
import file_changes { PendingFile, SaveOptions }
import file_details { set_metadata }
import io
import system { OpenFile }
import ./layout { folder_of, repair_folder }
import ./models { Image, canonical }
import ./permissions { unless_refused }
import ./plans { Plan }
import ./scopes { Scope }
import ./transfers { Outcome, Problem, check_separate, was_opened }

const chunk_bytes = 1 << 20

// Both folders are open, so that a link inside one can't lead a move somewhere else.
// The mirror is locked, since two runs with different tables could each move the stepping stone
// that the other chose to keep.
pub type Mover { pub readonly mirror: io.Folder, cold: io.Folder, lock: io.Lock }

// Cold storage is never created. If its disk isn't mounted, the images would only
// copy_with_metadata this one.
pub fn Mover.open(mirror: Path, cold: Path) -> Mover {
  check_separate(mirror, cold)
  folder = io.Folder.open_to_edit(mirror)
  lock = folder.lock()
  Mover { mirror: folder, cold: io.Folder.open_to_edit(cold), lock }
}

// No route needs any of these images, so it's safe to stop after any of them, or to skip one.
pub fn Mover.carry_out(self, plan: Plan, edit outcome: Outcome) {
  claim before Mover.move_image(_, image) { plan.lets_go(image) }
  claim never uses files except [Mover.move_image]

  // Every image that the plan lets go is tried, and ends up listed as moved or as failed.
  claim every version, image in plan.model.images {
    plan.kept.has(version) or Mover.move_image(_, image) called
  }

  claim every Mover.move_image(_, image) returned _ { outcome.done.has(image) }
  claim every Mover.move_image(_, image) failed _ {
    outcome.failed.any(failed => failed.image == image)
  }

  outcome.try_each(plan.leaving(), image => @move_image(image))
}

// An earlier run may have stopped between a move and its sync, and a power cut could still undo it.
pub fn Mover.sync_earlier_moves(self, scope: Scope) {
  for entry in @mirror.list() {
    if entry.stat.kind == :folder
        and entry.name != repair_folder
        and scope.has_model(canonical(entry.name))
        and @cold.stat(entry.name)?.kind == :folder {
      @cold.sync(entry.name)
      @mirror.sync(entry.name)
    }
  }
}

fn Mover.move_image(self, image: Image) {
  // An image goes from the mirror to the same path in cold storage, by a call that replaces
  // nothing.
  claim before io.Folder.rename_new(folder, from, to, durable, into) {
    folder.name == @mirror.name
      and into is some(other)
      and other.name == @cold.name
      and from == image.file
      and to == image.file
      and durable
  }

  // Only an original is ever removed, and only once its copy is secure.
  claim before io.Folder.remove(folder, file, _) {
    folder.name == @mirror.name and file == image.file and Mover.secure_copy(_, file) returned _
  }

  // No image leaves, by either way, while it's known that someone is still writing it.
  claim before io.Folder.rename_new(folder, file, _, _, _) { had_no_writer(folder, file) }
  claim before io.Folder.remove(folder, file, _) { had_no_writer(folder, file) }

  // An image that's said to have moved has left the mirror.
  claim if succeeds {
    io.Folder.rename_new returned _ or io.Folder.remove returned _
  }

  claim never uses files except [
    files.read,
    io.Folder.make_folders,
    io.Folder.rename_new,
    Mover.copy_to_cold,
    io.Folder.sync,
    io.Folder.remove,
  ]

  // A copy of half an upload would take the name that the whole image needs.
  if @mirror.is_open_for_writing(image.file) == true { fail Problem.being_written }

  @cold.make_folders(folder_of(image.file))
  @mirror.rename_new(image.file, image.file, into: @cold) catch e {
    // If the name is taken, it may be by the copy that an interrupted run made.
    if e.reason is not (:cross_device | :exists) { fail e }
    if not @cold.exists(image.file) { @copy_to_cold(image.file) }
    @secure_copy(image.file)
    @mirror.remove(image.file)
  }
}

// The copy gets its permissions before its name. After an interruption, the next run couldn't tell
// it from a file that cold storage already had, which keeps its own.
fn Mover.copy_to_cold(self, file: Str) {
  claim never uses files except [
    files.read,
    file_changes.with_uncommitted_file_in,
    copy_with_metadata,
    PendingFile.commit,
  ]

  // It only makes a file of the same path in cold storage, by a call that replaces nothing.
  claim before file_changes.with_uncommitted_file_in(folder, path, options, _) {
    folder.name == @cold.name and path == file and options.overwrite == :nothing
  }

  original = @mirror.open(file)
  file_changes.with_uncommitted_file_in(@cold, file, SaveOptions { overwrite: :nothing }, draft => {
    copy_with_metadata(draft.file, original, @cold.name_of(file))
    draft.commit()
  })
}

// Gives the draft the original's bytes, and its times and permissions if the disk can hold them.
fn copy_with_metadata(draft: OpenFile, original: io.File, name: Str) {
  was = file_details.metadata_of(original)
  var at = 0
  original.fail_if_changed(() => original.read_with(chunk => {
    draft.write_at(at, chunk) catch reason { fail io.Error { path: name, reason } }
    at += chunk.size
  }))

  unless_refused(() => set_metadata(draft, modified: was.modified, accessed: was.accessed))
  unless_refused(() => permissions.give(original, draft))
}

// Fails unless cold storage has a copy of the file that would outlast the original and a power cut.
fn Mover.secure_copy(self, file: Str) {
  claim never uses files except [files.read, io.Folder.sync]

  // The original was compared with its copy.
  claim if succeeds {
    any have_same_bytes(original, duplicate) returned true {
      was_opened(@mirror, file, original) and was_opened(@cold, file, duplicate)
    }
  }

  // The copy's bytes and its name were synced.
  claim if succeeds {
    (any io.Folder.sync(folder, path) returned _ { folder.name == @cold.name and path == file })
      and any io.Folder.sync(folder, path) returned _ {
        folder.name == @cold.name and path == folder_of(file)
      }
  }

  // An upload may have begun since the move did.
  claim if succeeds { had_no_writer(@mirror, file) }

  // If one folder is mounted in both places, then the "copy" is the original.
  folder = folder_of(file)
  if @mirror.stat(folder) is some(here)
      and @cold.stat(folder) is some(there)
      and here.is_same_file(there) {
    fail Problem.overlaps_mirror
  }

  before = @mirror.stat(file)
  if not have_same_bytes(@mirror.open(file), @cold.open(file)) { fail Problem.name_taken }
  @cold.sync(file)
  @cold.sync(folder)

  // In this order, an upload can't slip past by ending between the two checks.
  if @mirror.is_open_for_writing(file) == true { fail Problem.being_written }
  if @mirror.stat(file) != before { fail @mirror.error(file, :changed) }
}

// The system answers none if it can't tell.
spec fn had_no_writer(folder: io.Folder, file: Str) -> Bool {
  any io.Folder.is_open_for_writing(parent, path) returned is_open {
    parent.name == folder.name and path == file and is_open != true
  }
}

fn have_same_bytes(first: io.File, second: io.File) -> Bool {
  claim never uses files except [files.read]

  // The answer is right if neither file changes meanwhile.
  claim every first_bytes: List<u8> {
    every second_bytes: List<u8> {
      if succeeds and io.holds(first.name, first_bytes) and io.holds(second.name, second_bytes) {
        result == (first_bytes == second_bytes)
      }
    }
  }

  size = first.size()
  if second.size() != size { return false }
  for at in 0..size by chunk_bytes {
    invariant every first_bytes: List<u8> {
      every second_bytes: List<u8> {
        if io.holds(first.name, first_bytes) and io.holds(second.name, second_bytes) {
          first_bytes.size == size
            and second_bytes.size == size
            and every i in 0..min(at, size) { first_bytes[i] == second_bytes[i] }
        }
      }
    }

    length = min(chunk_bytes, size - at)
    chunk = first.read_exact(at, length) else fail first.error(:changed)
    if second.read_exact(at, length) != chunk { return false }
  }

  true
}
