// stepstone MIRROR INVENTORY UPGRADES [--move-to COLD | --look-in COLD | --restore-from COLD]
// stepstone MIRROR INVENTORY UPGRADES --model NAME [--move-to COLD]
import cli
import io
import ./checksums
import ./mover { Mover }
import ./inputs { Inputs, Paths, read_cold_storage, read_inputs }
import ./locks { LockedRun, lock_for_preview }
import ./mistakes { has_every_folder, keeps_new_images }
import ./models { Image, Models, canonical }
import ./output { Failure, print, print_problem }
import ./permissions
import ./plans { Plan }
import ./report
import ./restore/copier { Copier }
import ./restore/chooser { Return, choose }
import ./restore/finder
import ./restore/forecast
import ./scopes { Scope }
import ./transfers

// Carrying out a plan and restoring are the only ways in which this program changes a file.
claim never uses files except [
  files.read,
  io.Folder.open_to_edit,
  io.Folder.lock,
  io.Folder.sync,
  Mover.carry_out,
  Copier.finish_earlier_runs,
  Copier.bring_back,
]

// Shows which firmware images can leave a mirror, while every router in service keeps its recovery
// image and a route to its target version.
data Options {
  mirror: cli.File,  // the folder of images, named as in MODEL/VERSION.bin
  inventory: cli.File,  // a CSV file: router, model, version, target and, if you like, status
  upgrades: cli.File,  // a CSV file: model, from, to
  move_to: cli.File?,  // move the images that can leave to this folder, and don't just list them
  look_in: cli.File?,  // show which images routers need back from this folder
  restore_from: cli.File?,  // copy the images that routers need back from this folder
  model: Text?,  // preview or move only this model's images
}
  where has_one_job(move_to, look_in, restore_from),
    "give only one of --move-to, --look-in and --restore-from",
    model is none or (look_in is none and restore_from is none),
    "--model can't be used with --look-in or --restore-from"

fn has_one_job(first: cli.File?, second: cli.File?, third: cli.File?) -> Bool {
  [first is not none, second is not none, third is not none].count(is_given => is_given) <= 1
}

Options is cli.Cli {
  mirror as "MIRROR",
  inventory as "INVENTORY",
  upgrades as "UPGRADES",
  move_to as "--move-to COLD",
  look_in as "--look-in COLD",
  restore_from as "--restore-from COLD",
  model as "--model NAME"
}

// cli takes the last of a repeated option. It can refuse repeats, but only of every option at once.
fn read_options() -> Options {
  options = cli.read<Options>("stepstone")
  var count = 0
  for word in Env.args() {
    if word == "--" { break }
    if word.cut('=').0 == "--model" { count += 1 }
  }

  if count > 1 { fail cli.invalid("stepstone", "give --model only once") }
  options
}

fn Options.paths(self) -> Paths {
  Paths { mirror: @mirror.path(), inventory: @inventory.path(), upgrades: @upgrades.path() }
}

fn Options.scope(self) -> Scope {
  if @model is some(name) { :model(name, canonical(name)) } else { :whole_mirror }
}

spec fn keeps_everything(plan: Plan) -> Bool {
  every version, _ in plan.model.images { plan.kept.has(version) }
}

// Every model has a plan whose images have passed their checks, whether or not it's printed.
spec fn has_every_model_passed(mirror_path: Path, inputs: Inputs) -> Bool {
  every name, model in inputs.models {
    any plans.make_all(_) returned made {
      made.get(name) is some(plan)
        and identical(plan.model, model)
        and checksums.has_passed(mirror_path, plan, incoming: none)
    }
  }
}

// Plans the models in the run's scope, and prints the plans unless a mistake makes them unsafe.
fn show_plans(options: Options, scope: Scope, run: read LockedRun? = none) -> Map<Text, Plan> {
  claim never uses files except [files.read]
  claim before plans.make(_, _) { read_inputs returned _ }

  // A plan's rules are about its own model, so that has to be the one that was read, in full.
  claim if succeeds {
    any read_inputs(_) returned inputs {
      every name, plan in result { inputs.models.get(name) == plan.model }
    }
  }

  // With --model, there's a plan for that model alone. Without it, there's one for each.
  claim if succeeds {
    every read_inputs(_) returned inputs {
      every name, _ in inputs.models { result.has(name) == scope.covers(name) }
    }
  }

  // A preview may go on without a folder, but no run goes on with an image that fails its checksum.
  claim if succeeds {
    every _, plan in result {
      checksums.has_passed(options.mirror.path(), plan, incoming: none)
    }
  }

  // A move answers for the whole mirror, unless it's for one model that has nothing to move.
  claim if succeeds
      and options.move_to is not none
      and (scope is :whole_mirror or any _, plan in result { not keeps_everything(plan) }) {
    (every read_inputs(_) returned inputs { has_every_folder(inputs) })
      and any read_inputs(_) returned inputs {
        has_every_model_passed(options.mirror.path(), inputs)
      }
  }

  // The plans that it returns are the ones that it printed, in full.
  claim if succeeds {
    any report.preview(shown, _, _) returned text {
      identical(shown, result) and io.write_stdout(text) returned _
    }
  }

  inputs = read_inputs(options.paths())
  if scope is :model(typed, name) and not inputs.listing.folders.has(name) {
    fail Failure.bad_input("the mirror has no folder for the model \"{typed}\"")
  }

  all_plans = plans.make_all(inputs.models.filter((name, _) => scope.has_model(name)))
  var found = checksums.failures(options.mirror.path(), all_plans)

  // A mistake in any model stops an image from leaving, even if the run is only for another one.
  if options.move_to is not none
      and (scope is :whole_mirror or all_plans.any((_, plan) => not plan.leaving().is_empty())) {
    other_plans = plans.make_all(inputs.models.filter((name, _) => not scope.has_model(name)))
    found += checksums.failures(options.mirror.path(), other_plans)
      + mistakes.models_without_folders(inputs)
    prove every name, model in inputs.models {
      all_plans.get(name) is some(plan) and identical(plan.model, model)
        or other_plans.get(name) is some(plan) and identical(plan.model, model)
    }

    prove if found.is_empty() { has_every_model_passed(options.mirror.path(), inputs) }
  }

  mistakes.refuse_if_any(found)

  text = report.preview(all_plans, inputs.listing.others().filter(file => scope.has_file(file)))
  if run is some(locked) { locked.announce(text) } else { print(text) }
  all_plans
}

// Chooses the images that come back, and prints the plans of the mirror as it will be with them,
// unless a mistake makes that unsafe.
fn show_restore(options: Options, cold: Path, run: read LockedRun? = none) -> List<Image> {
  claim never uses files except [files.read]
  claim before choose(_, _, _) { read_inputs returned _ and finder.find_images returned _ }

  // The report was printed, it keeps every new image, and all that it keeps has passed its checks.
  claim if succeeds {
    any report.restore_preview(shown, _, _, _) returned text {
      io.write_stdout(text) returned _
        and any forecast.after_restore(_, _, listing, _) returned after {
          (any read_inputs(_) returned inputs { identical(inputs.listing, listing) })
            and every _, plan in shown {
              checksums.has_passed(options.mirror.path(), plan, checksums.Incoming {
                cold,
                listing,
                sources: after.sources,
              }) and keeps_new_images(plan, after.sources)
            }
        }
    }
  }

  inputs = read_inputs(options.paths())
  in_cold = read_cold_storage(options.mirror.path(), cold, inputs.models)
  var all_returns = Map<Text, Return>(), returning = List<Image>()
  for name, model in inputs.models {
    chosen = choose(model, in_cold.images.get(name) else continue)
    returning += chosen.fetched.values()
    all_returns[name] = chosen
  }

  mirror_path = options.mirror.path()
  after = forecast.after_restore(mirror_path, inputs.models, inputs.listing, returning) catch e {
    fail Failure.bad_input(e.message())
  }

  all_plans = plans.make_all(after.models)
  incoming = checksums.Incoming { cold, listing: inputs.listing, sources: after.sources }
  found = in_cold.duplicates
    + checksums.failures(mirror_path, all_plans, incoming)
    + mistakes.taken_paths(mirror_path, returning)
    + mistakes.needless_images(all_plans, after.sources)
    + mistakes.images_without_folders(inputs.listing, returning)
  mistakes.refuse_if_any(found)

  others = after.listing.others().filter(file => not copier.is_draft(file))
  text = report.restore_preview(all_plans, others, all_returns, returning)
  if run is some(locked) { locked.announce(text) } else { print(text) }
  returning
}

fn preview(options: Options) {
  _lock = lock_for_preview(options.mirror.path())
  if options.look_in is some(cold) {
    _ = show_restore(options, cold.path())
  } else {
    _ = show_plans(options, options.scope())
  }
}

fn prune(options: Options, scope: Scope, cold: Path) {
  proved require options.move_to is not none

  // The mover locks the mirror, so it has to be opened before the plans are made.
  claim before show_plans(_, _, _) { Mover.open returned _ and show_plans never called }

  // A run never builds on an earlier move that a power cut could still undo.
  claim before show_plans(_, _, _) { Mover.sync_earlier_moves returned _ }

  // Nothing moves while a router in service has no folder for its model, or until every image
  // that's needed, of any model, has passed its check. That holds with --model too.
  claim before Mover.carry_out(_, plan, _) {
    if scope is :whole_mirror or not keeps_everything(plan) {
      (every read_inputs(_) returned inputs { has_every_folder(inputs) })
        and any read_inputs(_) returned inputs {
          has_every_model_passed(options.mirror.path(), inputs)
        }
    }
  }

  // With --model, only that model's images leave.
  claim before Mover.carry_out(_, plan, _) {
    any read_inputs(_) returned inputs {
      any name, model in inputs.models { scope.covers(name) and plan.model == model }
    }
  }

  // Nothing moves until every image that's printed as staying has passed its check.
  claim before Mover.carry_out(_, _, _) {
    any show_plans(_, _, _) returned shown {
      every _, plan in shown {
        checksums.has_passed(options.mirror.path(), plan, incoming: none)
      }
    }
  }

  // Only a plan that was printed is carried out.
  claim before Mover.carry_out(_, plan, _) {
    any show_plans(_, _, _) returned shown {
      any _, each_plan in shown { identical(each_plan, plan) }
    }
  }

  // Every plan that was printed is carried out, even after a move has failed, unless the mirror
  // turns out to have been replaced.
  claim after show_plans(_, _, _) returned shown {
    LockedRun.stop_if_replaced failed _ or every _, plan in shown {
      any Mover.carry_out(_, done, _) returned _ { identical(done, plan) }
    }
  }

  // It only succeeds if the plans were printed, and no move failed.
  claim if succeeds { show_plans returned _ }
  claim if succeeds { Mover.move_image never failed }

  mover = Mover.open(options.mirror.path(), cold) catch e {
    fail Failure.bad_input(match e {
      transfers.Problem(problem) => problem.message()
      io.Error(cause) => cause.unquoted()
    })
  }

  run = LockedRun.begin(options.mirror.path(), mover.mirror)
  mover.sync_earlier_moves(scope) catch e { fail Failure.unfinished(e.unquoted()) }

  var outcome = transfers.Outcome {}
  all_plans = show_plans(options, scope, run)
  for _, plan in all_plans {
    invariant every name, earlier in all_plans {
      _rest.has(name) or any Mover.carry_out(_, done, _) returned _ { identical(done, earlier) }
    }

    mover.carry_out(plan, edit outcome)
  }

  run.finish(outcome, heading: "Moved to cold storage", verb: "move")
}

fn restore(options: Options, cold: Path) {
  // The restorer locks the mirror, so it has to be opened before the images are chosen.
  claim before show_restore(_, _, _) { Copier.open returned _ }

  // A restore never makes a folder, which would tell --move-to that the model's name is right.
  claim never uses files except [
    files.read,
    io.Folder.open_to_edit,
    io.Folder.lock,
    io.Folder.create_new,
    io.File.add,
    permissions.give,
    io.File.sync,
    io.Folder.rename_new,
    io.Folder.remove,
    io.Folder.sync,
  ]

  // A refusal changes nothing, and the images that come back are the ones that were chosen.
  claim before Copier.finish_earlier_runs(_) { show_restore returned _ }
  claim before Copier.bring_back(_, images) {
    any show_restore(_, _, _) returned shown { shown == images }
  }

  claim if succeeds {
    any Copier.bring_back(_, _) returned outcome { outcome.failed.is_empty() }
  }

  copier = Copier.open(options.mirror.path(), cold) catch e { fail Failure.bad_input(e.unquoted()) }

  run = LockedRun.begin(options.mirror.path(), copier.mirror)
  returning = show_restore(options, cold, run)

  // This comes first, since the copies may need the room that old drafts take up.
  unfinished = copier.finish_earlier_runs()
  for line in unfinished { print_problem(line) }

  outcome = copier.bring_back(returning)
  run.finish(outcome, heading: "Restored from cold storage", verb: "restore")
  if not unfinished.is_empty() {
    fail Failure.unfinished("couldn't finish what an earlier restore may have left")
  }
}

spec fn Options.asks_for(self, scope: Scope) -> Bool {
  match scope {
    :whole_mirror => @model is none
    :model(_, name) => @model is some(typed) and name == canonical(typed)
  }
}

fn run_job(options: Options) {
  claim before show_plans(_, scope, _) { options.asks_for(scope) }

  // A preview changes nothing.
  claim if options.move_to is none { prune never called }
  claim if options.restore_from is none { restore never called }
  claim never uses files except [files.read, io.Folder.lock, prune, restore]

  // A refusal is never passed over, even in a preview.
  claim if succeeds {
    if options.look_in is none and options.restore_from is none {
      show_plans returned _
    } else {
      show_restore returned _
    }
  }

  if options.move_to is some(cold) {
    prune(options, options.scope(), cold.path())
  } else if options.restore_from is some(cold) {
    restore(options, cold.path())
  } else {
    preview(options)
  }
}

fn main() -> u8 {
  options = read_options() catch e { return cli.report(e) }
  run_job(options) catch failure { return failure.report() }
  0
}
