// Runs take turns with each other and with uploads, by locking the mirror's folder.
//
// A move or a restore reads the mirror by its path, but changes the folder that it locked, and an
// upload may put another folder at that path at any time. So each of the two goes through `begin`,
// `announce` and `finish`, which check that the path still leads to the locked folder.
import io
import ./output { Failure, print, print_problem }
import ./report
import ./transfers { Outcome }

// This waits for a run that's moving images, so as not to show a mirror that's half pruned.
pub fn lock_for_preview(mirror: Path) -> io.Lock {
  io.Folder.open_to_read(mirror).lock(shared: true) catch e { fail Failure.bad_input(e.unquoted()) }
}

pub type LockedRun { mirror: Path, locked: read io.Folder }

// The run may have waited for the lock behind an upload that replaced the mirror.
pub fn LockedRun.begin(mirror: Path, locked: io.Folder) -> LockedRun {
  run = LockedRun { mirror, locked }
  run.refuse_if_replaced()
  run
}

// Prints what the run is about to do. If this returns, it may go ahead.
pub fn LockedRun.announce(self, text: Str) {
  // The report has to be of the folder that will change.
  @refuse_if_replaced()
  print(text)

  // Printing can take any time, as it does into a pager.
  @stop_if_replaced()
}

// Prints what the run did, after `heading`, and fails if it couldn't `verb` some image.
pub fn LockedRun.finish(self, outcome: Outcome, heading: Str, verb: Str) {
  claim if succeeds { outcome.failed.is_empty() }

  for failed in outcome.failed { print_problem("{failed.image.file}: {failed.reason}") }
  print("{heading}: {report.total(outcome.done)}.\n")

  // The run mustn't succeed if its work was done on an old copy of the mirror.
  @stop_if_replaced()
  if not outcome.failed.is_empty() {
    images = outcome.failed.map(failed => failed.image)
    fail Failure.unfinished("couldn't {verb} {report.total(images)}")
  }
}

fn LockedRun.refuse_if_replaced(self) {
  if @problem() is some(message) { fail Failure.bad_input(message) }
}

// A refusal prints nothing on standard output, so it's too late for one once the report is out.
fn LockedRun.stop_if_replaced(self) {
  if @problem() is some(message) { fail Failure.unfinished(message) }
}

fn LockedRun.problem(self) -> Text? {
  is_in_place = @is_in_place() catch e { return e.unquoted() }
  if is_in_place { none } else { "the mirror was replaced during this run, so run it again" }
}

// An upload may rename another folder into the mirror's place, or point a link at one.
fn LockedRun.is_in_place(self) -> Bool {
  io.stat(@mirror) is some(now) and @locked.stat() is some(held) and now.is_same_file(held)
}
