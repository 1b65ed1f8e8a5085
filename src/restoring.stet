// Previews which images routers need from cold storage, and copies them back to the mirror.
import io
import ./checksums { Incoming }
import ./inputs { Inputs, Paths, read_cold_storage, read_inputs }
import ./locks { LockedRun, lock_for_preview }
import ./mistakes { keeps_new_images }
import ./models { Image }
import ./output { Failure, print, print_problem }
import ./permissions
import ./plans { Plan }
import ./report
import ./restore/chooser { Return, choose }
import ./restore/copier { Copier, is_draft }
import ./restore/finder { Found }
import ./restore/forecast { Forecast }

pub fn preview(paths: Paths, cold: Path) {
  claim never uses files except [files.read, io.Folder.lock]
  claim before prepare(given, place) { given.mirror == paths.mirror and place == cold }
  claim if succeeds {
    any prepare(_, _) returned chosen { was_shown(chosen) }
  }

  _lock = lock_for_preview(paths.mirror)
  print(prepare(paths, cold).report())
}

pub fn restore(paths: Paths, cold: Path) {
  // The copier locks the mirror, so it has to be opened before the images are chosen.
  claim before prepare(_, _) { Copier.open returned _ }

  // A restore never makes a folder, which would tell --move-to that the model's name is right.
  claim never uses files except [
    files.read,
    io.Folder.open_to_edit,
    io.Folder.lock,
    io.Folder.create_new,
    io.File.add,
    permissions.give,
    io.File.sync,
    io.Folder.rename_new,
    io.Folder.remove,
    io.Folder.sync,
  ]

  // Nothing changes until the choice has been checked and printed, and the images that come back
  // are the ones that were chosen.
  claim before prepare(given, place) { given.mirror == paths.mirror and place == cold }
  claim before Copier.finish_earlier_runs(_) {
    any prepare(_, _) returned chosen { was_shown(chosen) }
  }

  claim before Copier.bring_back(_, images) {
    any prepare(_, _) returned chosen { was_shown(chosen) and chosen.returning == images }
  }

  claim if succeeds {
    any Copier.bring_back(_, _) returned outcome { outcome.failed.is_empty() }
  }

  copier = Copier.open(paths.mirror, cold) catch e { fail Failure.bad_input(e.unquoted()) }
  run = LockedRun.begin(paths.mirror, copier.mirror)
  chosen = prepare(paths, cold)
  run.announce(chosen.report())

  // This comes first, since the copies may need the room that old drafts take up.
  unfinished = copier.finish_earlier_runs()
  for line in unfinished { print_problem(line) }

  outcome = copier.bring_back(chosen.returning)
  run.finish(outcome, heading: "Restored from cold storage", verb: "restore")
  if not unfinished.is_empty() {
    fail Failure.unfinished("couldn't finish what an earlier restore may have left")
  }
}

// What a restore would do.
data Choice {
  all_returns: Map<Text, Return>,
  returning: List<Image>,  // the images of all those returns
  after: Forecast,
  all_plans: Map<Text, Plan>,  // how the mirror would be pruned afterward
}

// Does all that comes before the report, which is the same in a preview as in a restore.
fn prepare(paths: Paths, cold: Path) -> Choice {
  claim never uses files except [files.read]
  claim before choose(_, _, _) { read_inputs returned _ and finder.find_images returned _ }

  // The choice passed its checks, for the mirror that was read and its forecast.
  claim if succeeds {
    any read_inputs(_) returned inputs {
      is_forecast_for(result.after, inputs) and is_safe(result, paths.mirror, cold, inputs)
    }
  }

  inputs = read_inputs(paths)
  in_cold = read_cold_storage(paths.mirror, cold, inputs.models)
  chosen = choose_images(paths.mirror, inputs, in_cold)
  check_restore(paths.mirror, cold, inputs, in_cold, chosen)
  chosen
}

fn choose_images(mirror: Path, inputs: Inputs, in_cold: Found) -> Choice {
  claim if succeeds { is_forecast_for(result.after, inputs) }

  var all_returns = Map<Text, Return>(), returning = List<Image>()
  for name, model in inputs.models {
    chosen = choose(model, in_cold.images.get(name) else continue)
    returning += chosen.fetched.values()
    all_returns[name] = chosen
  }

  after = forecast.after_restore(mirror, inputs.models, inputs.listing, returning) catch e {
    fail Failure.bad_input(e.message())
  }

  all_plans = plans.make_all(after.models)
  Choice { all_returns, returning, after, all_plans }
}

// Refuses the restore if a mistake makes it unsafe.
fn check_restore(mirror: Path, cold: Path, inputs: Inputs, in_cold: Found, chosen: Choice) {
  claim if succeeds { is_safe(chosen, mirror, cold, inputs) }

  incoming = Incoming { cold, listing: inputs.listing, sources: chosen.after.sources }
  found = in_cold.duplicates
    + checksums.failures(mirror, chosen.all_plans, incoming)
    + mistakes.taken_paths(mirror, chosen.returning)
    + mistakes.needless_images(chosen.all_plans, chosen.after.sources)
    + mistakes.images_without_folders(inputs.listing, chosen.returning)
  mistakes.refuse_if_any(found)
}

// A restore removes the drafts that an earlier one left, so they aren't listed.
fn Choice.report(self) -> Text {
  others = @after.listing.others_where(file => not is_draft(file))
  report.restore_preview(@all_plans, others, @all_returns, @returning)
}

spec fn is_forecast_for(after: Forecast, inputs: Inputs) -> Bool {
  any forecast.after_restore(_, _, listing, _) returned made {
    identical(listing, inputs.listing) and identical(made, after)
  }
}

// The plans keep every new image, and all that they keep has passed its checks.
spec fn is_safe(chosen: Choice, mirror: Path, cold: Path, inputs: Inputs) -> Bool {
  incoming = Incoming { cold, listing: inputs.listing, sources: chosen.after.sources }
  every _, plan in chosen.all_plans {
    checksums.has_passed(mirror, plan, incoming) and keeps_new_images(plan, chosen.after.sources)
  }
}

spec fn was_shown(chosen: Choice) -> Bool {
  any report.restore_preview(shown, _, _, _) returned text {
    identical(shown, chosen.all_plans) and io.write_stdout(text) returned _
  }
}
