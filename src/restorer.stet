// Copies images from cold storage to the same paths in the mirror.
import file_details
import io
import ./cold_storage { Failed, Problem, folder_of }
import ./mirror { repair_folder }
import ./models { Image }

// A copy has this name until it's whole. Runs take turns, so one for each folder is enough.
const draft_name = ".stepstone-partial"

fn draft_in(folder: Str) -> Text { "{folder}/{draft_name}" }

pub fn is_draft(file: Str) -> Bool { file == draft_in(folder_of(file)) }

// Both folders are open, so that a link inside one can't lead a copy somewhere else.
pub type Restorer { mirror: io.Folder, cold: io.Folder, lock: io.Lock }

pub fn Restorer.open(mirror: Path, cold: Path) -> Restorer {
  folder = io.Folder.open_to_edit(mirror)
  lock = folder.lock()
  Restorer { mirror: folder, cold: io.Folder.open_to_read(cold), lock }
}

// An interrupted restore may have left a draft in any folder, even one that this run has nothing
// for, or an image whose name a power cut could still undo. Returns a line for each failure.
pub fn Restorer.finish_earlier_runs(self) -> List<Text> {
  var lines = List<Text>()
  entries = {
    @mirror.sync()
    @mirror.list()
  } catch e {
    return [e.unquoted()]
  }

  for entry in entries {
    if entry.stat.kind != :folder or entry.name == repair_folder { continue }
    {
      if @mirror.stat(draft_in(entry.name))?.kind == :file { @mirror.remove(draft_in(entry.name)) }
      @mirror.sync(entry.name)
    } catch e {
      lines.push(e.unquoted())
    }
  }

  lines
}

pub data Outcome { restored: List<Image> = [], failed: List<Failed> = [] }

pub fn Restorer.bring_back(self, images: [Image]) -> Outcome {
  var outcome = Outcome {}
  for image in images {
    @restore_image(image) catch e {
      reason = match e {
        Problem(problem) => problem.message()
        io.Error(cause) => cause.unquoted()
      }

      outcome.failed.push(Failed { image, reason })
      continue
    }

    outcome.restored.push(image)
  }

  outcome
}

fn Restorer.restore_image(self, image: Image) {
  folder = folder_of(image.file)
  if @mirror.exists(folder) { return @copy_image(image) }

  {
    @mirror.make_folders(folder)
    @copy_image(image)
  } catch e {
    // An empty folder would tell --move-to that the mirror doesn't serve this model.
    _ = @mirror.remove_folder_if_empty(folder)
    fail e
  }
}

fn Restorer.copy_image(self, image: Image) {
  // Someone may still be putting it in cold storage.
  if @cold.is_open_for_writing(image.file) == true { fail Problem.being_written }

  original = @cold.open(image.file)
  name = draft_in(folder_of(image.file))
  draft = @mirror.create_new(name, replacing: none, mode: 0o600)
  {
    fill(draft, original, image.bytes)
    @mirror.rename_new(name, image.file)
  } catch e {
    @mirror.remove(name)
    fail e
  }
}

// Makes the draft a durable copy of the original, and closes it. `bytes` is the size that the
// original had when it was chosen and checked.
fn fill(take draft: io.File, original: io.File, bytes: Size) {
  original.fail_if_changed(() => original.read_with(chunk => draft.add(chunk)))
  if draft.size() != bytes { fail original.error(:changed) }

  // A user who can't give it the original's group can still give it the mode.
  if not file_details.copy_permissions(original, draft) {
    file_details.set_metadata(draft, mode: file_details.metadata_of(original).mode & 0o777)
  }

  draft.sync()
}
