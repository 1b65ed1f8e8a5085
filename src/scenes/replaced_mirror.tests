// Replaces the whole mirror during a run, as an upload may.
import file_details
import io
import sim
import server/scenarios { run_command, start_command, write_file }
import ./machine { ColdDisk, all_files, make_link, on_machine, pruning, rename, restoring }
import ./wdr3600 { with_tona_retired }

with scenarios

type Swap = rename_folders | repoint_link

// One image can leave and one can come back. `new` is a copy of the mirror with one more file.
fn with_next_mirror(cold_disk: ColdDisk, swap: Swap, scene: fn()) {
  with_tona_retired(cold_disk, () => {
    write_file(
      "routers.csv",
      "router,model,version,target\nGurb,wdr3600,15.05,23.05\nVic,wdr3600,14.07,14.07",
    )
    write_file("upgrades.csv", "model,from,to\nwdr3600,14.07,15.05\nwdr3600,15.05,23.05")
    write_file("cold/wdr3600/14.07.bin", "older")
    write_file("mirror/wdr3600/.stepstone-partial", "part")
    for file, contents in files_in("mirror") { write_file("new/{file}", contents) }
    write_file("new/news.txt", "hola")
    if swap == :repoint_link {
      rename("mirror", "old")
      make_link("mirror", "old")
    }

    scene()
  })
}

// Leaves the first copy in `old`, and returns the folder that has the second.
fn replace_mirror(swap: Swap) -> Text {
  on_machine(() => {
    if swap == :repoint_link {
      file_details.make_symlink("new", "next")
      io.rename("next", "mirror")
      return "new"
    }

    io.rename("mirror", "old")
    io.rename("new", "mirror")
    "mirror"
  })
}

fn files_in(folder: Str) -> Map<Text, List<u8>> {
  var files = Map<Text, List<u8>>()
  for path, contents in all_files() {
    files[path.strip_prefix("{folder}/") else continue] = contents
  }

  files
}

const replaced = "the mirror was replaced during this run, so run it again"

test "a run is refused if the mirror was replaced while it waited for the lock" {
  (command, swap) = (each(pruning, "{pruning} --model wdr3600", restoring), each(Swap.all))
  with_next_mirror(:same, swap, () => {
    lock = on_machine(() => io.lock("mirror/"))
    process = start_command(command)
    scenarios.wait(2s)
    _ = replace_mirror(swap)
    before = all_files()
    _ = take lock

    expect process.wait_for_exit(1m) == 2 and all_files() == before
    expect process.stdout() == "" and process.stderr() == "stepstone: {replaced}\n"

    backup = files_in("old")
    expect run_command(command).exit_code == 0
      and all_files() != before
      and files_in("old") == backup
  })
}

// Replaces the mirror while a run is paused before that file operation, and checks what the run
// then does. Returns its exit code, or none if it hasn't so many operations.
fn check_swap_before(operation: Int, command: Str, cold_disk: ColdDisk, swap: Swap) -> Int? {
  var exit_code: Int? = none
  with_next_mirror(cold_disk, swap, () => {
    (first_files, second_copy) = (files_in("cold"), files_in("new"))
    process = start_command(command)
    (code, paused) = sim.pause_at_file_operation(
      operation,
      1m,
      () => process.wait_for_exit(1m),
      _ => (replace_mirror(swap), files_in("old"), process.stdout()),
    )

    (current, backup, printed_by_then) = paused else return
    exit_code = code
    if code == 0 or printed_by_then == "" { expect files_in("old") == backup }

    if code == 0 and process.stdout().contains("news.txt") {
      expect files_in(current) != second_copy
    } else {
      expect files_in(current) == second_copy
    }

    if code == 2 {
      expect process.stdout() == "" and files_in("cold") == first_files
    }

    if code == 1 { expect process.stderr().contains(replaced) }
  })

  exit_code
}

// An upload that waited for the lock of an earlier copy can do this in the middle of a run.
test "whenever the mirror is replaced, a successful run changes only the one that it reports on" {
  set_time_limit(120s)
  (command, cold_disk) =
    each((pruning, ColdDisk.same), (pruning, ColdDisk.separate), (restoring, ColdDisk.same))
  swap = each(Swap.all)
  var exit_codes = List<Int>()
  while check_swap_before(exit_codes.size + 1, command, cold_disk, swap) is some(code) {
    exit_codes.push(code)
  }

  expect Set.of(exit_codes) == Set.of([0, 1, 2])
}
