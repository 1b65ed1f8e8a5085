// Copies images from cold storage to the same paths in the mirror.
import io
import ../layout { folder_of, repair_folder }
import ../models { Image }
import ../permissions
import ../transfers { Outcome, Problem, was_opened }

// A copy has this name until it's whole. Runs take turns, so one for each folder is enough.
const draft_name = ".stepstone-partial"

fn draft_in(folder: Str) -> Text { "{folder}/{draft_name}" }

pub fn is_draft(file: Str) -> Bool { file == draft_in(folder_of(file)) }

// Both folders are open, so that a link inside one can't lead a copy somewhere else.
pub type Copier { pub readonly mirror: io.Folder, cold: io.Folder, lock: io.Lock }

pub fn Copier.open(mirror: Path, cold: Path) -> Copier {
  folder = io.Folder.open_to_edit(mirror)
  lock = folder.lock()
  Copier { mirror: folder, cold: io.Folder.open_to_read(cold), lock }
}

// An interrupted restore may have left a draft in any folder, even one that this run has nothing
// for, or an image whose name a power cut could still undo. Returns a line for each failure.
pub fn Copier.finish_earlier_runs(self) -> List<Text> {
  claim never uses files except [files.read, io.Folder.sync, io.Folder.remove]
  claim before io.Folder.remove(folder, file, _) {
    folder.name == @mirror.name and any draft_in(_) returned name { file == name }
  }

  var lines = List<Text>()
  entries = {
    @mirror.sync()
    @mirror.list()
  } catch e {
    return [e.unquoted()]
  }

  for entry in entries {
    if entry.stat.kind != :folder or entry.name == repair_folder { continue }
    {
      if @mirror.stat(draft_in(entry.name))?.kind == :file { @mirror.remove(draft_in(entry.name)) }
      @mirror.sync(entry.name)
    } catch e {
      lines.push(e.unquoted())
    }
  }

  lines
}

pub fn Copier.bring_back(self, images: [Image]) -> Outcome {
  claim never uses files except [Copier.restore_image]

  // Just these images are tried, and each ends up listed as restored or as failed.
  claim before Copier.restore_image(_, image) { images.has(image) }
  claim every image in images { Copier.restore_image(_, image) called }
  claim every image in result.done { Copier.restore_image(_, image) returned _ }
  claim every image in images {
    result.done.has(image) or result.failed.any(failed => failed.image == image)
  }

  var outcome = Outcome {}
  outcome.try_each(images, image => @restore_image(image))
  outcome
}

fn Copier.restore_image(self, image: Image) {
  claim never uses files except [
    files.read,
    io.Folder.create_new,
    copy_and_sync,
    io.Folder.rename_new,
    io.Folder.remove,
  ]

  // Nothing is written, renamed or removed but a file that this call made in the mirror.
  claim before io.Folder.create_new(folder, _, _, _, _) { folder.name == @mirror.name }
  claim before copy_and_sync(draft, _, _) {
    any io.Folder.create_new(_, _, _, _, _) returned made { made.name == draft.name }
  }

  claim before io.Folder.remove(folder, file, _) {
    folder.name == @mirror.name and io.Folder.create_new(_, file, _, _, _) returned _
  }

  // That file only gets the image's name once it's been filled, by a call that replaces nothing.
  claim before io.Folder.rename_new(folder, from, to, durable, into) {
    folder.name == @mirror.name
      and into is none
      and to == image.file
      and durable
      and any copy_and_sync(draft, original, bytes) returned _ {
        (any io.Folder.create_new(_, path, _, _, _) returned made {
          path == from and made.name == draft.name
        })
          and was_opened(@cold, image.file, original)
          and bytes == image.bytes
      }
  }

  claim if succeeds { io.Folder.rename_new returned _ }

  // Someone may still be putting it in cold storage.
  if @cold.is_open_for_writing(image.file) == true { fail Problem.being_written }

  original = @cold.open(image.file)
  name = draft_in(folder_of(image.file))
  draft = @mirror.create_new(name, replacing: none, mode: 0o600)
  {
    copy_and_sync(draft, original, image.bytes)
    @mirror.rename_new(name, image.file)
  } catch e {
    @mirror.remove(name)
    fail e
  }
}

// Makes the draft a durable copy of the original, and closes it. `bytes` is the size that the
// original had when it was chosen and checked.
fn copy_and_sync(take draft: io.File, original: io.File, bytes: Size) {
  claim never uses files except [files.read, io.File.add, permissions.give, io.File.sync]

  claim if succeeds {
    (any io.File.size(file) returned size { file.name == old draft.name and size == bytes })
      and any io.File.sync(file) returned _ { file.name == old draft.name }
  }

  original.fail_if_changed(() => original.read_with(chunk => draft.add(chunk)))
  if draft.size() != bytes { fail original.error(:changed) }

  permissions.give(original, draft.handle)
  draft.sync()
}
