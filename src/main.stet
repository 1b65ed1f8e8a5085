// stepstone MIRROR INVENTORY UPGRADES
import cli
import io
import system
import ./mirror
import ./models { Models }
import ./plans { Plan }
import ./report
import ./tables

// Shows which firmware images can leave a mirror, while every router in service keeps its recovery
// image and a route to its target version.
data Options {
  mirror: cli.File,     // the folder of images, named as in MODEL/VERSION.bin
  inventory: cli.File,  // a CSV file: router, model, version, target and, if you like, status
  upgrades: cli.File,   // a CSV file: model, from, to
}

Options is cli.Cli {
  mirror as "MIRROR", inventory as "INVENTORY", upgrades as "UPGRADES"
}

// The ways that a run can fail. Each one holds the message for the user.
type Failure = bad_input(Text) | lost_output(Text)

fn read_table(file: cli.File, add: fn(Str) fails tables.Problem) {
  add(io.read_text(file.path())) catch e {
    fail Failure.bad_input(match e {
      tables.Problem(problem) => "{file.path()}: {problem.message()}"
      io.Error(cause) => cause.unquoted()
    })
  }
}

// Plans every model, and prints the plans.
fn preview(options: Options) -> Map<Text, Plan> {
  var found: Models = Map()
  others = mirror.add_images(edit found, options.mirror.path()) catch e {
    fail Failure.bad_input(match e {
      mirror.Problem(problem) => problem.message()
      io.Error(cause) => cause.unquoted()
    })
  }

  read_table(options.inventory, text => tables.add_inventory(edit found, text))
  read_table(options.upgrades, text => tables.add_upgrades(edit found, text))

  var all_plans = Map<Text, Plan>()
  for name, model in found { all_plans[name] = plans.make(model) }
  print(report.preview(all_plans, others))
  all_plans
}

fn print(text: Str) {
  io.write_stdout(text) catch e {
    fail Failure.lost_output("the output is incomplete: {e.text()}")
  }
}

fn run(options: Options) { _ = preview(options) }

// Prints the message on standard error, with any control characters escaped, and returns the code.
fn report_error(exit_code: u8, message: Str) -> u8 {
  io.report(exit_code, "stepstone: {system.unquoted_line(message)}")
}

fn main() -> u8 {
  options = cli.read<Options>("stepstone") catch e { return cli.report(e) }
  run(options) catch failure {
    return match failure {
      :bad_input(message) => report_error(2, message)
      :lost_output(message) => report_error(3, message)
    }
  }

  0
}
