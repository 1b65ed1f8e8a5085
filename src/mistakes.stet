// The rules that refuse a run whose inputs could be read, apart from the one in checksums.stet.
// Each returns a line for every mistake that it finds, so that one refusal can name them all.
import io
import ./inputs { Inputs }
import ./layout { below, folder_of }
import ./mirror { Listing }
import ./models { Image }
import ./output { Failure }
import ./plans { Plan }
import ./restore/forecast { Sources }

pub fn refuse_if_any(lines: List<Text>) {
  claim succeeds == lines.is_empty()

  if not lines.is_empty() { fail Failure.mistakes(lines) }
}

pub spec fn has_every_folder(inputs: Inputs) -> Bool {
  every name, model in inputs.models {
    model.routers.is_empty() or inputs.listing.folders.has(name)
  }
}

// A model with no folder is probably misspelled, so that its routers protect none of their images.
pub fn models_without_folders(inputs: Inputs) -> List<Text> {
  claim result.is_empty() == has_every_folder(inputs)

  var lines = List<Text>()
  for name, model in inputs.models {
    if not model.routers.is_empty() and not inputs.listing.folders.has(name) {
      names = model.routers.map(router => router.name).join(", ")
      lines.push("{name}: the mirror has no folder for this model, for {names}")
    }
  }

  if not lines.is_empty() {
    lines.push("correct each model's name, or make an empty folder if the mirror doesn't serve it")
  }

  lines
}

// A restore replaces nothing, not even an empty file.
pub fn taken_paths(mirror: Path, returning: [Image]) -> List<Text> {
  var lines = List<Text>()
  for image in returning {
    is_taken = io.exists(below(mirror, image.file)) catch e { fail Failure.bad_input(e.unquoted()) }

    if is_taken {
      lines.push("{image.file}: something else in the mirror has that name")
    }
  }

  lines
}

// The folder may have been renamed, and a new one would hide that from --move-to.
pub fn images_without_folders(listing: Listing, returning: [Image]) -> List<Text> {
  var lines = List<Text>()
  for image in returning {
    folder = folder_of(image.file)
    if not listing.spellings_of(folder).has(folder) {
      lines.push("{image.file}: the mirror has no folder spelled \"{folder}\"")
    }
  }

  if not lines.is_empty() {
    lines.push("correct each folder's name, or make an empty folder of that name in the mirror")
  }

  lines
}

pub spec fn keeps_new_images(plan: Plan, sources: Sources) -> Bool {
  every version, image in plan.model.images {
    plan.kept.has(version) or not sources.has(image.file)
  }
}

// Each returning image is needed, so pruning keeps it, unless a broken link that the restore mends
// turns into an image that can take its place.
pub fn needless_images(all_plans: Map<Text, Plan>, sources: Sources) -> List<Text> {
  claim if result.is_empty() {
    every _, plan in all_plans { keeps_new_images(plan, sources) }
  }

  var lines = List<Text>()
  for _, plan in all_plans {
    invariant every name, earlier in all_plans {
      _rest.has(name) or not lines.is_empty() or keeps_new_images(earlier, sources)
    }

    links = plan.model.images.values()
      .map(image => image.file)
      .filter(file => sources.get(file) is some(:mended_link(_)))
    reason = "it would leave again, once a broken link in the mirror works ({links.join(", ")})"
    lines += plan.leaving()
      .filter(image => sources.has(image.file))
      .map(image => "{image.file}: {reason}")
  }

  lines
}
