// Takes networks that are drawn at random from their files to the end of a run.
import io
import random
import server/scenarios { run_command, write_file }
import ../audit
import ../networks { Network }
import ./machine {
  all_files, expect_run, looking, make_folder, mount_cold_storage, on_machine, previewing, pruning,
  refusal_of, restoring, with_machine,
}

with scenarios

fn with_network(seed: Int, scene: fn(Network)) {
  var rng = random.new(seed)
  network = networks.draw(edit rng)
  with_machine(() => {
    network.write(edit rng)
    if rng.chance(0.5) { mount_cold_storage() }
    scene(network)
  })
}

// Nothing may move until the last missing folder has been made, and each refusal has to name just
// the models that still have none.
fn make_missing_folders(network: Network) {
  var missing = audit.missing_folders(network)
  for model in missing.keys() {
    lines = refusal_of(pruning).lines().map(line => "{line}")
    expect lines[..lines.size - 1].sorted()
      == missing.map((name, why) => "stepstone: {name}: {why}").sorted()

    make_folder("mirror/{model.upper_ascii()}")
    _ = missing.swap_remove(model)
  }
}

test "on any network, just the images printed as leaving move, and the rules hold" (seed: u32) {
  with_network(seed, network => {
    before = all_files()
    preview = run_command(previewing)
    expect preview.exit_code == 0 and preview.stderr == ""
    expect all_files() == before

    make_missing_folders(network)
    leavers = network.images.filter(image => preview.stdout.contains("  leave  {image.path()} ("))
    expect_run(
      pruning,
      "{preview.stdout}Moved to cold storage: {audit.total(leavers)}.\n",
      moves: leavers.map(image => image.path()),
    )

    pruned = all_files()
    survivors = network.images.filter(image => image.is_in_mirror())
    expect audit.is_safe(network, survivors) and not audit.has_spare(network, survivors)
    expect run_command(pruning).exit_code == 0 and all_files() == pruned
  })
}

test "on any network, the preview is true and leaves nothing out" (seed: u32) {
  with_network(seed, network => audit.check_preview(network, run_command(previewing).stdout))
}

test "on any network, just the staying images that fail their checksums stop a run" (seed: u32) {
  with_network(seed, network => {
    make_missing_folders(network)
    unchecked = run_command(previewing).stdout
    survivors = network.images.filter(image => unchecked.contains("  keep   {image.path()} ("))

    var rng = random.new(seed), failing = List<networks.Image>()
    for image in network.images {
      if rng.chance(0.25) { continue }
      is_good = rng.chance(0.6)
      checksum = if is_good { image.good_checksum(edit rng) } else { image.bad_checksum(edit rng) }
      write_file("mirror/{image.path()}.sha256", checksum)
      if not is_good and survivors.has(image) { failing.push(image) }
    }

    if not failing.is_empty() {
      for command in [previewing, pruning] {
        message = refusal_of(command)
        expect network.images.filter(image => message.contains(" {image.path()}: ")) == failing
      }
    }

    for image in failing {
      write_file("mirror/{image.path()}.sha256", image.good_checksum(edit rng))
    }

    expect run_command(pruning).exit_code == 0
    expect network.images.filter(image => image.is_in_mirror()) == survivors
  })
}

// The three tests above would show little if the networks were dull.
test "the drawn networks bring out every kind of line in a preview" {
  var previews = "", missing_folders = 0
  for seed in 0..40 {
    with_network(seed, network => {
      preview = run_command(previewing).stdout
      audit.check_preview(network, preview)
      previews += preview
      missing_folders += audit.missing_folders(network).size
    })
  }

  for words in [
    "  leave  ",
    "installed on",
    "stepping stone for",
    "target of",
    "protected by the unknown version",
    "protected by the missing route",
    "linked as",
    "links never move",
    "Not images",
    "has an unknown version",
    "in neither the mirror",
    "already can't get",
    "no image to recover",
    "no images of this model",
  ] {
    expect previews.count(words) >= 3
  }

  expect missing_folders >= 3
  expect previews.lines().count(line => line.count(" > ") >= 3) >= 10
  expect previews.lines().count(line => line.contains("stone for") and line.contains(", ")) >= 10
}

// Prunes a drawn network's models one by one, and returns how many images left.
fn check_each_model(seed: Int) -> Int {
  var moved = 0
  with_network(seed, network => {
    make_missing_folders(network)
    whole = run_command(previewing).stdout
    for model in networks.model_names {
      part = audit.part_for(network, model)
      option = "--model ' {model.upper_ascii()}'"
      if part.images.is_empty() and part.others.is_empty() and part.routers.is_empty() {
        expect refusal_of("{pruning} {option}").contains(model.upper_ascii())
        continue
      }

      preview = run_command("{previewing} {option}").stdout
      audit.check_preview(part, preview)

      leavers = part.images.filter(image => preview.contains("  leave  {image.path()} ("))
      expect leavers == part.images.filter(image => whole.contains("  leave  {image.path()} ("))
      expect_run(
        "{pruning} {option}",
        "{preview}Moved to cold storage: {audit.total(leavers)}.\n",
        moves: leavers.map(image => image.path()),
      )

      expect audit.is_safe(network, network.images.filter(image => image.is_in_mirror()))
      moved += leavers.size
    }
  })

  moved
}

test "on any network, a model's report is true, and just its leaving images move" (seed: u32) {
  _ = check_each_model(seed)
}

test "the drawn networks have plenty to move, one model at a time" {
  var moved = 0
  for seed in 0..20 { moved += check_each_model(seed) }
  expect moved >= 40
}

fn folders_in_mirror() -> List<Text> {
  on_machine(() => {
    io
      .walk("mirror", _ => true)
      .filter(entry => entry.stat.kind == :folder)
      .map(entry => entry.name)
  })
}

// If a restore is refused, makes the folders of the images that it names, and returns those images.
fn make_folders_asked_for(network: Network) -> List<networks.Image> {
  if run_command(looking).exit_code == 0 { return [] }
  (folders, message) = (folders_in_mirror(), refusal_of(looking))
  expect refusal_of(restoring) == message and folders_in_mirror() == folders

  named = network.images.filter(image => message.contains(" {image.path()}: "))
  for image in named { make_folder("mirror/{image.folder}") }

  named
}

// Puts most of a drawn network's images in cold storage, and restores. Returns how many came back,
// and how many of those needed a folder made first.
fn check_restore(seed: Int) -> (Int, Int) {
  var rng = random.new(seed), fetched = List<networks.Image>(), named = List<networks.Image>()
  whole = networks.draw(edit rng)
  mirrored = whole.images.filter(
    image => rng.chance(0.4)
      or whole.links.any(link => image == link.image or image == link.leads_to)
  )

  with_machine(() => {
    Network { ..whole, images: mirrored }.write(edit rng)
    for image in whole.images {
      if not mirrored.has(image) or rng.chance(0.3) {
        write_file("cold/{image.path()}", image.contents)
      }
    }

    (before, first_folders) = (all_files(), folders_in_mirror())
    named = make_folders_asked_for(whole)
    folders = folders_in_mirror()
    shown = run_command(looking).stdout
    expect all_files() == before

    fetched = whole.images.filter(image => shown.contains("  fetch  {image.path()} ("))
    expect named == fetched.filter(image => not first_folders.has(image.folder))

    total = audit.total(fetched)
    expect_run(
      restoring,
      "{shown}Restored from cold storage: {total}.\n",
      restores: fetched.map(image => image.path()),
    )

    expect folders_in_mirror() == folders

    after = whole.images.filter(image => mirrored.has(image) or fetched.has(image))
    expect audit.is_restored(whole, after)
    expect fetched.all(spare => not audit.is_restored(whole, after.filter(image => image != spare)))

    preview = run_command(previewing).stdout
    audit.check_preview(Network { ..whole, images: after }, preview)
    expect shown.replace("  fetch  ", "  keep   ")
      == "{preview}Coming back: {total}. Nothing leaves in this run.\n"

    make_missing_folders(Network { ..whole, images: after })
    expect run_command(pruning).exit_code == 0 and fetched.all(image => image.is_in_mirror())
  })

  (fetched.size, named.size)
}

test "on any network, a restore brings back just what's needed, and pruning keeps it" (seed: u32) {
  _ = check_restore(seed)
}

test "the drawn networks have plenty to restore" {
  counts = List.filled_by(20, seed => check_restore(seed))
  expect counts.sum(((fetched, _)) => fetched) >= 60
  expect counts.sum(((_, without_a_folder)) => without_a_folder) >= 10
}

// Scatters good and bad checksum files over both places, with every image in cold storage.
test "on any network, just the returning images that fail a checksum of theirs stop a restore" (
  seed: u32,
) {
  var rng = random.new(seed), failing = List<networks.Image>()
  whole = networks.draw(edit rng)
  with_machine(() => {
    Network { ..whole, images: [], links: [], others: Map() }.write(edit rng)
    for image in whole.images { write_file("cold/{image.path()}", image.contents) }
    returning = make_folders_asked_for(whole)

    for image in whole.images {
      for (folder, counts) in [
        ("mirror/{image.model}", true),
        ("mirror/{image.model.upper_ascii()}", true),
        ("mirror/ {image.model}\u{200b}", true),
        ("cold/{image.folder}", true),
        ("cold/ {image.model}", false),
        ("mirror/{image.model}-v2", false),
        ("mirror/old/{image.model}", false),
      ] {
        if rng.chance(0.5) { continue }
        is_good = rng.chance(0.75)
        sum = if is_good { image.good_checksum(edit rng) } else { image.bad_checksum(edit rng) }
        write_file("{folder}/{image.name}.sha256", sum)
        if counts and not is_good and returning.has(image) { failing.push_unique(image) }
      }
    }

    for command in [looking, restoring] {
      if failing.is_empty() {
        expect run_command(command).exit_code == 0
      } else {
        message = refusal_of(command)
        expect whole.images.filter(image => message.contains(" {image.path()} in cold")) == failing
      }
    }
  })
}
