// stepstone MIRROR INVENTORY UPGRADES [--move-to COLD | --look-in COLD | --restore-from COLD]
// stepstone MIRROR INVENTORY UPGRADES --model NAME [--move-to COLD]
import cli
import io
import ./checksums
import ./mover { Mover }
import ./inputs { Inputs, Paths, read_cold_storage, read_inputs }
import ./locks { LockedRun, lock_for_preview }
import ./mistakes { has_every_folder, keeps_new_images }
import ./models { Image, Models, canonical }
import ./output { Failure, print, print_problem }
import ./permissions
import ./plans { Plan }
import ./pruning
import ./report
import ./restore/copier { Copier }
import ./restore/chooser { Return, choose }
import ./restore/finder
import ./restore/forecast
import ./scopes { Scope }

// Carrying out a plan and restoring are the only ways in which this program changes a file.
claim never uses files except [
  files.read,
  io.Folder.open_to_edit,
  io.Folder.lock,
  io.Folder.sync,
  Mover.carry_out,
  Copier.finish_earlier_runs,
  Copier.bring_back,
]

// Shows which firmware images can leave a mirror, while every router in service keeps its recovery
// image and a route to its target version.
data Options {
  mirror: cli.File,  // the folder of images, named as in MODEL/VERSION.bin
  inventory: cli.File,  // a CSV file: router, model, version, target and, if you like, status
  upgrades: cli.File,  // a CSV file: model, from, to
  move_to: cli.File?,  // move the images that can leave to this folder, and don't just list them
  look_in: cli.File?,  // show which images routers need back from this folder
  restore_from: cli.File?,  // copy the images that routers need back from this folder
  model: Text?,  // preview or move only this model's images
}
  where has_one_job(move_to, look_in, restore_from),
    "give only one of --move-to, --look-in and --restore-from",
    model is none or (look_in is none and restore_from is none),
    "--model can't be used with --look-in or --restore-from"

fn has_one_job(first: cli.File?, second: cli.File?, third: cli.File?) -> Bool {
  [first is not none, second is not none, third is not none].count(is_given => is_given) <= 1
}

Options is cli.Cli {
  mirror as "MIRROR",
  inventory as "INVENTORY",
  upgrades as "UPGRADES",
  move_to as "--move-to COLD",
  look_in as "--look-in COLD",
  restore_from as "--restore-from COLD",
  model as "--model NAME"
}

// cli takes the last of a repeated option. It can refuse repeats, but only of every option at once.
fn read_options() -> Options {
  options = cli.read<Options>("stepstone")
  var count = 0
  for word in Env.args() {
    if word == "--" { break }
    if word.cut('=').0 == "--model" { count += 1 }
  }

  if count > 1 { fail cli.invalid("stepstone", "give --model only once") }
  options
}

fn Options.paths(self) -> Paths {
  Paths { mirror: @mirror.path(), inventory: @inventory.path(), upgrades: @upgrades.path() }
}

fn Options.scope(self) -> Scope {
  if @model is some(name) { :model(name, canonical(name)) } else { :whole_mirror }
}

// Chooses the images that come back, and prints the plans of the mirror as it will be with them,
// unless a mistake makes that unsafe.
fn show_restore(options: Options, cold: Path, run: read LockedRun? = none) -> List<Image> {
  claim never uses files except [files.read]
  claim before choose(_, _, _) { read_inputs returned _ and finder.find_images returned _ }

  // The report was printed, it keeps every new image, and all that it keeps has passed its checks.
  claim if succeeds {
    any report.restore_preview(shown, _, _, _) returned text {
      io.write_stdout(text) returned _
        and any forecast.after_restore(_, _, listing, _) returned after {
          (any read_inputs(_) returned inputs { identical(inputs.listing, listing) })
            and every _, plan in shown {
              checksums.has_passed(options.mirror.path(), plan, checksums.Incoming {
                cold,
                listing,
                sources: after.sources,
              }) and keeps_new_images(plan, after.sources)
            }
        }
    }
  }

  inputs = read_inputs(options.paths())
  in_cold = read_cold_storage(options.mirror.path(), cold, inputs.models)
  var all_returns = Map<Text, Return>(), returning = List<Image>()
  for name, model in inputs.models {
    chosen = choose(model, in_cold.images.get(name) else continue)
    returning += chosen.fetched.values()
    all_returns[name] = chosen
  }

  mirror_path = options.mirror.path()
  after = forecast.after_restore(mirror_path, inputs.models, inputs.listing, returning) catch e {
    fail Failure.bad_input(e.message())
  }

  all_plans = plans.make_all(after.models)
  incoming = checksums.Incoming { cold, listing: inputs.listing, sources: after.sources }
  found = in_cold.duplicates
    + checksums.failures(mirror_path, all_plans, incoming)
    + mistakes.taken_paths(mirror_path, returning)
    + mistakes.needless_images(all_plans, after.sources)
    + mistakes.images_without_folders(inputs.listing, returning)
  mistakes.refuse_if_any(found)

  others = after.listing.others().filter(file => not copier.is_draft(file))
  text = report.restore_preview(all_plans, others, all_returns, returning)
  if run is some(locked) { locked.announce(text) } else { print(text) }
  returning
}

fn restore(options: Options, cold: Path) {
  // The restorer locks the mirror, so it has to be opened before the images are chosen.
  claim before show_restore(_, _, _) { Copier.open returned _ }

  // A restore never makes a folder, which would tell --move-to that the model's name is right.
  claim never uses files except [
    files.read,
    io.Folder.open_to_edit,
    io.Folder.lock,
    io.Folder.create_new,
    io.File.add,
    permissions.give,
    io.File.sync,
    io.Folder.rename_new,
    io.Folder.remove,
    io.Folder.sync,
  ]

  // A refusal changes nothing, and the images that come back are the ones that were chosen.
  claim before Copier.finish_earlier_runs(_) { show_restore returned _ }
  claim before Copier.bring_back(_, images) {
    any show_restore(_, _, _) returned shown { shown == images }
  }

  claim if succeeds {
    any Copier.bring_back(_, _) returned outcome { outcome.failed.is_empty() }
  }

  copier = Copier.open(options.mirror.path(), cold) catch e { fail Failure.bad_input(e.unquoted()) }

  run = LockedRun.begin(options.mirror.path(), copier.mirror)
  returning = show_restore(options, cold, run)

  // This comes first, since the copies may need the room that old drafts take up.
  unfinished = copier.finish_earlier_runs()
  for line in unfinished { print_problem(line) }

  outcome = copier.bring_back(returning)
  run.finish(outcome, heading: "Restored from cold storage", verb: "restore")
  if not unfinished.is_empty() {
    fail Failure.unfinished("couldn't finish what an earlier restore may have left")
  }
}

spec fn Options.names(self, paths: Paths) -> Bool { paths.mirror == @mirror.path() }

spec fn Options.asks_for(self, scope: Scope) -> Bool {
  match scope {
    :whole_mirror => @model is none
    :model(_, name) => @model is some(typed) and name == canonical(typed)
  }
}

fn run_job(options: Options) {
  // A job is given the mirror and the model that the command line names.
  claim before pruning.preview(paths, scope) { options.names(paths) and options.asks_for(scope) }
  claim before pruning.prune(paths, scope, _) { options.names(paths) and options.asks_for(scope) }

  // A preview changes nothing.
  claim if options.move_to is none { pruning.prune never called }
  claim if options.restore_from is none { restore never called }
  claim never uses files except [files.read, io.Folder.lock, pruning.prune, restore]

  // A refusal is never passed over, even in a preview.
  claim if succeeds {
    if options.move_to is not none {
      pruning.prune returned _
    } else if options.look_in is none and options.restore_from is none {
      pruning.preview returned _
    } else {
      show_restore returned _
    }
  }

  if options.move_to is some(cold) {
    pruning.prune(options.paths(), options.scope(), cold.path())
  } else if options.restore_from is some(cold) {
    restore(options, cold.path())
  } else if options.look_in is some(cold) {
    _lock = lock_for_preview(options.mirror.path())
    _ = show_restore(options, cold.path())
  } else {
    pruning.preview(options.paths(), options.scope())
  }
}

fn main() -> u8 {
  options = read_options() catch e { return cli.report(e) }
  run_job(options) catch failure { return failure.report() }
  0
}
