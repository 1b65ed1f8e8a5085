// What every scene uses. A scene runs the real main on a simulated machine, which has the folders
// `mirror` and `cold` and the two tables.
import file_details
import io
import system { FakeDisk }
import server/scenarios { CommandResult, run_command, write_file }
import ../main { with_program }

pub const previewing = "mirror routers.csv upgrades.csv"
pub const pruning = "{previewing} --move-to cold"
pub const looking = "{previewing} --look-in cold"
pub const restoring = "{previewing} --restore-from cold"

pub type ColdDisk = same | separate

// Runs the scene on a machine that has cold storage, with no images, and nothing else.
pub fn with_machine(cold_disk: ColdDisk = :same, scene: fn()) {
  with_program(() => {
    write_file("cold/README", "")
    if cold_disk == :separate { mount_cold_storage() }
    scene()
  })
}

pub fn on_machine<R>(action: fn() -> R) -> R { scenarios.main_host().run_function(action) }

pub fn edit_disk<R>(action: fn(edit FakeDisk) -> R) -> R { scenarios.main_host().edit_disk(action) }

pub fn mount_cold_storage() { edit_disk(disk => disk.mount("cold")) }

// On NFS, a rename that mustn't replace a file takes two steps.
pub fn set_nfs(is_nfs: Bool) {
  edit_disk(disk => { disk.supports_new_renames = not is_nfs })
}

pub fn make_folder(path: Path) { on_machine(() => io.make_folders(path)) }

pub fn make_link(at: Path, to: Path) { on_machine(() => file_details.make_symlink(to, at)) }

pub fn rename(from: Path, to: Path) { on_machine(() => io.rename(from, to)) }

pub fn set_mode(path: Path, mode: Int) { on_machine(() => file_details.chmod(path, mode)) }

// Every file on the machine but the symbolic links.
pub fn all_files() -> Map<Text, List<u8>> { edit_disk(disk => disk.files) }

// Expects the command to succeed and print this. It has to move just the images in `moves` to cold
// storage, copy just those in `restores` back, and change no other file.
pub fn expect_run(command: Str, stdout: Str, moves: [Text] = [], restores: [Text] = []) {
  var expected = all_files()
  for file in moves {
    expected["cold/{file}"] = expected.swap_remove("mirror/{file}") else panic("{file}")
  }

  for file in restores {
    expected["mirror/{file}"] = expected.get("cold/{file}") else panic("{file}")
  }

  expect run_command(command) == CommandResult { stdout } and all_files() == expected
}

// Expects the command to be refused with no file changed, and returns all its standard error.
pub fn refusal_of(command: Str) -> Text {
  before = all_files()
  refused = run_command(command)
  expect refused.exit_code == 2 and refused.stdout == "" and all_files() == before
  refused.stderr
}

// The same, for a refusal of one line.
pub fn expect_refused(command: Str, message: Str) {
  expect refusal_of(command) == "stepstone: {message}\n"
}
