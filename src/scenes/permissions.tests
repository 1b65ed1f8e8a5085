// Takes an image to cold storage and back, and looks at its permissions on the way.
import file_details
import io
import random
import server/scenarios { run_command, write_file }
import ./machine { ColdDisk, edit_disk, on_machine, pruning, restoring, set_nfs }
import ./wdr3600 { bring_tona_back, with_tona_retired }

with scenarios

data Permissions { mode: Int, user: Int = 0, group: Int = 0 }

fn set_permissions(path: Path, permissions: Permissions) {
  on_machine(() => {
    file_details.chown(path, permissions.user, permissions.group)
    file_details.chmod(path, permissions.mode)
  })
}

fn permissions_of(path: Path) -> Permissions? {
  on_machine(() => {
    found = file_details.metadata(path, follow: false) else return none
    Permissions { mode: found.mode, user: found.user, group: found.group }
  })
}

test "an image comes back from another disk as the web server could read it" {
  (permissions, umask) = each(
    (Permissions { mode: 0o640, user: 33, group: 33 }, 0o022),
    (Permissions { mode: 0o644 }, 0o077),
  )

  with_tona_retired(:separate, () => {
    set_permissions("mirror/wdr3600/18.06.bin", permissions)
    edit_disk(disk => { disk.default_umask = umask })
    expect run_command(pruning).exit_code == 0
    bring_tona_back()
    expect run_command(restoring).stdout.contains("fetch  wdr3600/18.06.bin")
    expect permissions_of("mirror/wdr3600/18.06.bin") == permissions
  })
}

// Root may give a file to anyone, and the user 1000 only to itself. The simulated disk has no ACLs,
// so test/permissions.py tries those.
test "any permissions reach cold storage and come back, as far as the user may give them" (
  seed: u32,
) {
  var rng = random.new(seed)
  (mode, umask) = (0o400 | rng.below(0o1000), rng.below(0o100))
  (user, group) = (rng.below(3) * 500, rng.below(3) * 500)
  permissions = Permissions { mode, user, group }

  (cold_disk, runner) = (each(ColdDisk.all), each(0, 1000))
  copied = if runner == 0 { permissions } else { Permissions { mode, user: 1000, group: 1000 } }

  with_tona_retired(cold_disk, () => {
    set_permissions("mirror/wdr3600/18.06.bin", permissions)
    edit_disk(disk => {
      disk.default_umask = umask
      disk.user = runner
      disk.group = runner
    })

    expect run_command(pruning).exit_code == 0
    expect permissions_of("cold/wdr3600/18.06.bin")
      == if cold_disk == :same { permissions } else { copied }

    bring_tona_back()
    expect run_command(restoring).exit_code == 0
    expect permissions_of("mirror/wdr3600/18.06.bin") == copied
  })
}

// The second run would take a copy that lacked them for one that cold storage already had.
test "whatever fails, a copy has its permissions as soon as it has its name" {
  set_time_limit(120s)
  permissions = Permissions { mode: 0o664, user: 33, group: 34 }
  with_tona_retired(:separate, () => {
    set_permissions("mirror/wdr3600/18.06.bin", permissions)
    on_machine(() => io.sync("mirror/wdr3600/18.06.bin"))
    set_nfs(each(false, true))
    _ = simulate(() => run_command(pruning).exit_code)
    if each(true, false) { scenarios.power_loss() }
    if permissions_of("cold/wdr3600/18.06.bin") is some(found) { expect found == permissions }

    expect run_command(pruning).exit_code == 0
    scenarios.power_loss()
    expect permissions_of("cold/wdr3600/18.06.bin") == permissions
  })
}

test "a file that cold storage already had keeps its own permissions" {
  with_tona_retired(each(ColdDisk.all), () => {
    its_own = Permissions { mode: 0o444, user: 34, group: 34 }
    write_file("cold/wdr3600/18.06.bin", "b".repeat(30))
    set_permissions("cold/wdr3600/18.06.bin", its_own)
    expect run_command(pruning).stdout.ends_with("Moved to cold storage: 1 image, 30 B.\n")
    expect permissions_of("cold/wdr3600/18.06.bin") == its_own
  })
}
