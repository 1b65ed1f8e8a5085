// Previews which images can leave the mirror, and moves them to cold storage.
import io
import ./checksums
import ./inputs { Inputs, Paths, read_inputs }
import ./locks { LockedRun, lock_for_preview }
import ./mistakes { has_every_folder }
import ./mover { Mover }
import ./output { Failure, print }
import ./plans { Plan }
import ./report
import ./scopes { Scope }
import ./transfers { Outcome }

pub fn preview(paths: Paths, scope: Scope) {
  claim never uses files except [files.read, io.Folder.lock]
  claim before plans.make(_, _) { read_inputs returned _ }
  claim if succeeds {
    any plan_scope(_, _) returned planned { was_shown(paths.mirror, scope, planned) }
  }

  _lock = lock_for_preview(paths.mirror)
  inputs = read_inputs(paths)
  all_plans = plan_scope(inputs, scope)

  // A preview may go on without a folder, but not with an image that fails its checksum.
  mistakes.refuse_if_any(checksums.failures(paths.mirror, all_plans))
  print(report_on(inputs, scope, all_plans))
}

pub fn prune(paths: Paths, scope: Scope, cold: Path) {
  // The mover locks the mirror, so it has to be opened before the mirror is read, just once.
  claim before read_inputs(_) { Mover.open returned _ and read_inputs never called }
  claim before plans.make(_, _) { read_inputs returned _ }

  // A run never builds on an earlier move that a power cut could still undo.
  claim before read_inputs(_) { Mover.sync_earlier_moves returned _ }

  // Nothing moves while a router in service has no folder for its model, or until every image
  // that's needed, of any model, has passed its check. That holds with --model too.
  claim before Mover.carry_out(_, plan, _) {
    if scope is :whole_mirror or not keeps_everything(plan) {
      any read_inputs(_) returned inputs { has_no_mistakes(paths.mirror, inputs) }
    }
  }

  // With --model, only that model's images leave.
  claim before Mover.carry_out(_, plan, _) {
    any read_inputs(_) returned inputs {
      any name, model in inputs.models { scope.covers(name) and plan.model == model }
    }
  }

  // Only a plan that was checked and printed is carried out.
  claim before Mover.carry_out(_, plan, _) {
    any plan_scope(_, _) returned planned {
      was_shown(paths.mirror, scope, planned)
        and any _, each_plan in planned { identical(each_plan, plan) }
    }
  }

  // Every plan that was printed is carried out, even after a move has failed, unless the mirror
  // turns out to have been replaced.
  claim after report.preview(shown, _, _) returned text {
    not io.write_stdout(text) returned _
      or LockedRun.stop_if_replaced failed _
      or every _, plan in shown {
        any Mover.carry_out(_, done, _) returned _ { identical(done, plan) }
      }
  }

  // It only succeeds if the plans were checked and printed, and no move failed.
  claim if succeeds {
    any plan_scope(_, _) returned planned { was_shown(paths.mirror, scope, planned) }
  }

  claim if succeeds and scope is :whole_mirror {
    any read_inputs(_) returned inputs { has_no_mistakes(paths.mirror, inputs) }
  }

  claim if succeeds { Mover.move_image never failed }

  mover = Mover.open(paths.mirror, cold) catch e {
    fail Failure.bad_input(match e {
      transfers.Problem(problem) => problem.message()
      io.Error(cause) => cause.unquoted()
    })
  }

  run = LockedRun.begin(paths.mirror, mover.mirror)
  mover.sync_earlier_moves(scope) catch e { fail Failure.unfinished(e.unquoted()) }

  inputs = read_inputs(paths)
  all_plans = plan_scope(inputs, scope)
  check_move(paths.mirror, inputs, scope, all_plans)
  run.announce(report_on(inputs, scope, all_plans))

  var outcome = Outcome {}
  for _, plan in all_plans {
    invariant every name, earlier in all_plans {
      _rest.has(name) or any Mover.carry_out(_, done, _) returned _ { identical(done, earlier) }
    }

    mover.carry_out(plan, edit outcome)
  }

  run.finish(outcome, heading: "Moved to cold storage", verb: "move")
}

// Returns a plan for each model in the scope. A model that's asked for by name needs a folder.
fn plan_scope(inputs: Inputs, scope: Scope) -> Map<Text, Plan> {
  claim if succeeds { are_plans_for(result, inputs, scope) }

  if scope is :model(typed, name) and not inputs.listing.folders.has(name) {
    fail Failure.bad_input("the mirror has no folder for the model \"{typed}\"")
  }

  plans.make_all(inputs.models.filter((name, _) => scope.has_model(name)))
}

// Refuses the move if a mistake makes it unsafe. A mistake in any model stops an image from
// leaving, even if the run is only for another one.
fn check_move(mirror: Path, inputs: Inputs, scope: Scope, all_plans: Map<Text, Plan>) {
  proved require are_plans_for(all_plans, inputs, scope)
  claim never uses files except [files.read]
  claim if succeeds { have_passed(mirror, all_plans) }

  // A move answers for the whole mirror, unless it's for one model that has nothing to move.
  claim if succeeds
      and (scope is :whole_mirror or any _, plan in all_plans { not keeps_everything(plan) }) {
    has_no_mistakes(mirror, inputs)
  }

  var found = checksums.failures(mirror, all_plans)
  if scope is :whole_mirror or all_plans.any((_, plan) => not plan.leaving().is_empty()) {
    other_plans = plans.make_all(inputs.models.filter((name, _) => not scope.has_model(name)))
    found += checksums.failures(mirror, other_plans) + mistakes.models_without_folders(inputs)
  }

  mistakes.refuse_if_any(found)
}

fn report_on(inputs: Inputs, scope: Scope, all_plans: Map<Text, Plan>) -> Text {
  report.preview(all_plans, inputs.listing.others_where(file => scope.has_file(file)))
}

// There's a plan for just the models in the scope. A plan's rules are about its own model, so that
// has to be the one that was read, in full.
spec fn are_plans_for(all_plans: Map<Text, Plan>, inputs: Inputs, scope: Scope) -> Bool {
  (every name, plan in all_plans {
    inputs.models.get(name) is some(model) and identical(plan.model, model)
  }) and every name, _ in inputs.models { all_plans.has(name) == scope.covers(name) }
}

spec fn have_passed(mirror: Path, all_plans: Map<Text, Plan>) -> Bool {
  every _, plan in all_plans { checksums.has_passed(mirror, plan, incoming: none) }
}

// These are the plans for what was read, all that they keep has passed its checks, and they were
// printed in full.
spec fn was_shown(mirror: Path, scope: Scope, all_plans: Map<Text, Plan>) -> Bool {
  read_inputs returned _
    and (every read_inputs(_) returned inputs { are_plans_for(all_plans, inputs, scope) })
    and have_passed(mirror, all_plans)
    and any report.preview(shown, _, _) returned text {
      identical(shown, all_plans) and io.write_stdout(text) returned _
    }
}

spec fn keeps_everything(plan: Plan) -> Bool {
  every version, _ in plan.model.images { plan.kept.has(version) }
}

// Every router in service has a folder, and every model has a plan whose images have passed their
// checks, whether or not it's printed.
spec fn has_no_mistakes(mirror: Path, inputs: Inputs) -> Bool {
  has_every_folder(inputs) and every name, model in inputs.models {
    any checksums.failures(_, checked, _) returned _ {
      checked.get(name) is some(plan)
        and identical(plan.model, model)
        and checksums.has_passed(mirror, plan, incoming: none)
    }
  }
}
