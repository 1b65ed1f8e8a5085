// stepstone MIRROR INVENTORY UPGRADES [--move-to COLD | --look-in COLD | --restore-from COLD]
// stepstone MIRROR INVENTORY UPGRADES --model NAME [--move-to COLD]
import cli
import io
import ./inputs { Paths }
import ./models { canonical }
import ./mover { Mover }
import ./pruning
import ./restore/copier { Copier }
import ./restoring
import ./scopes { Scope }

// Carrying out a plan and restoring are the only ways in which this program changes a file.
claim never uses files except [
  files.read,
  io.Folder.open_to_edit,
  io.Folder.lock,
  io.Folder.sync,
  Mover.carry_out,
  Copier.finish_earlier_runs,
  Copier.bring_back,
]

// Shows which firmware images can leave a mirror, while every router in service keeps its recovery
// image and a route to its target version.
data Options {
  mirror: cli.File,  // the folder of images, named as in MODEL/VERSION.bin
  inventory: cli.File,  // a CSV file: router, model, version, target and, if you like, status
  upgrades: cli.File,  // a CSV file: model, from, to
  move_to: cli.File?,  // move the images that can leave to this folder, and don't just list them
  look_in: cli.File?,  // show which images routers need back from this folder
  restore_from: cli.File?,  // copy the images that routers need back from this folder
  model: Text?,  // preview or move only this model's images
}
  where has_one_job(move_to, look_in, restore_from),
    "give only one of --move-to, --look-in and --restore-from",
    model is none or (look_in is none and restore_from is none),
    "--model can't be used with --look-in or --restore-from"

fn has_one_job(first: cli.File?, second: cli.File?, third: cli.File?) -> Bool {
  [first is not none, second is not none, third is not none].count(is_given => is_given) <= 1
}

Options is cli.Cli {
  mirror as "MIRROR",
  inventory as "INVENTORY",
  upgrades as "UPGRADES",
  move_to as "--move-to COLD",
  look_in as "--look-in COLD",
  restore_from as "--restore-from COLD",
  model as "--model NAME"
}

// cli takes the last of a repeated option. It can refuse repeats, but only of every option at once.
fn read_options() -> Options {
  options = cli.read<Options>("stepstone")
  var count = 0
  for word in Env.args() {
    if word == "--" { break }
    if word.cut('=').0 == "--model" { count += 1 }
  }

  if count > 1 { fail cli.invalid("stepstone", "give --model only once") }
  options
}

fn Options.paths(self) -> Paths {
  Paths { mirror: @mirror.path(), inventory: @inventory.path(), upgrades: @upgrades.path() }
}

fn Options.scope(self) -> Scope {
  if @model is some(name) { :model(name, canonical(name)) } else { :whole_mirror }
}

spec fn Options.names(self, paths: Paths) -> Bool { paths.mirror == @mirror.path() }

spec fn Options.asks_for(self, scope: Scope) -> Bool {
  match scope {
    :whole_mirror => @model is none
    :model(_, name) => @model is some(typed) and name == canonical(typed)
  }
}

fn run(options: Options) {
  // A job is given the mirror and the model that the command line names.
  claim before pruning.preview(paths, scope) { options.names(paths) and options.asks_for(scope) }
  claim before pruning.prune(paths, scope, _) { options.names(paths) and options.asks_for(scope) }
  claim before restoring.preview(paths, _) { options.names(paths) }
  claim before restoring.restore(paths, _) { options.names(paths) }

  // A preview changes nothing.
  claim if options.move_to is none { pruning.prune never called }
  claim if options.restore_from is none { restoring.restore never called }
  claim never uses files except [files.read, io.Folder.lock, pruning.prune, restoring.restore]

  // A refusal is never passed over, even in a preview.
  claim if succeeds {
    if options.move_to is not none {
      pruning.prune returned _
    } else if options.restore_from is not none {
      restoring.restore returned _
    } else if options.look_in is not none {
      restoring.preview returned _
    } else {
      pruning.preview returned _
    }
  }

  if options.move_to is some(cold) {
    pruning.prune(options.paths(), options.scope(), cold.path())
  } else if options.restore_from is some(cold) {
    restoring.restore(options.paths(), cold.path())
  } else if options.look_in is some(cold) {
    restoring.preview(options.paths(), cold.path())
  } else {
    pruning.preview(options.paths(), options.scope())
  }
}

fn main() -> u8 {
  options = read_options() catch e { return cli.report(e) }
  run(options) catch failure { return failure.report() }
  0
}
