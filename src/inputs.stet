// Reads the mirror, the two tables and cold storage. Whatever can't be read refuses the run.
import io
import ./mirror
import ./models { Models }
import ./output { Failure }
import ./restore/finder
import ./tables
import ./transfers

// The three files and folders that every run is given.
pub data Paths { mirror: Path, inventory: Path, upgrades: Path }

pub data Inputs { models: Models, listing: mirror.Listing }

pub fn read_inputs(paths: Paths) -> Inputs {
  claim never uses files except [files.read]

  // An input that can't be read is never taken for an empty one, which would let images go.
  claim if succeeds {
    mirror.add_images returned _
      and tables.add_inventory returned _
      and tables.add_upgrades returned _
  }

  var found: Models = Map()
  listing = mirror.add_images(edit found, paths.mirror) catch e {
    fail Failure.bad_input(match e {
      mirror.Problem(problem) => problem.message()
      io.Error(cause) => cause.unquoted()
    })
  }

  read_table(paths.inventory, text => tables.add_inventory(edit found, text))
  read_table(paths.upgrades, text => tables.add_upgrades(edit found, text))
  Inputs { models: found, listing }
}

fn read_table(file: Path, add: fn(Str) fails tables.Problem) {
  add(io.read_text(file)) catch e {
    fail Failure.bad_input(match e {
      tables.Problem(problem) => "{file}: {problem.message()}"
      io.Error(cause) => cause.unquoted()
    })
  }
}

pub fn read_cold_storage(mirror_path: Path, cold: Path, known: Models) -> finder.Found {
  {
    transfers.check_separate(mirror_path, cold)
    finder.find_images(known, cold)
  } catch e {
    fail Failure.bad_input(match e {
      transfers.Problem(problem) => problem.message()
      io.Error(cause) => cause.unquoted()
    })
  }
}
