// Previews and prunes small mirrors, on disks that may fail.
import file_changes
import io
import sim
import server/scenarios {
  CommandResult, check_concurrent, read_file, run_command, start_command, write_file,
}
import ./machine {
  ColdDisk, all_files, edit_disk, expect_refused, expect_run, on_machine, previewing, pruning,
  refusal_of, set_mode, set_nfs, with_machine,
}
import ./wdr3600 { just_gurb, with_wdr3600 }

with scenarios

const inventory = """
  router,model,version,target,status
  Gurb,wdr,1,5,
  Vic,wdr,2,5,
  Tona,wdr,0,5,retired
  Seva,nano,?,2,
  """

const upgrades = """
  model,from,to
  wdr,0,1
  wdr,1,3
  wdr,1,4
  wdr,2,4
  wdr,3,5
  wdr,4,5
  """

const images: List<Text> = [
  "nano/1.bin", "old/1.bin", "wdr/0.bin", "wdr/1.bin", "wdr/3.bin", "wdr/4.bin", "wdr/5.bin",
]

const expected_preview = """
  nano
    keep   nano/1.bin (10 B)
             protected by the unknown version of Seva

  old
    leave  old/1.bin (9 B)

  wdr
    leave  wdr/0.bin (9 B)
    keep   wdr/1.bin (9 B)
             installed on Gurb
    leave  wdr/3.bin (9 B)
    keep   wdr/4.bin (9 B)
             stepping stone for Gurb, Vic
    keep   wdr/5.bin (9 B)
             target of Gurb, Vic
    route  1 > 4 > 5 for Gurb
    route  2 > 4 > 5 for Vic

  Not images, so left alone
    index.html

  Warnings
    nano: Seva has an unknown version
    wdr: Vic runs 2, and the mirror has no image to recover it with

  Staying: 4 images, 37 B. Leaving: 3 images, 27 B.

  """

// Runs a test's commands on a machine with a small mirror, where each image holds its own name.
fn with_mirror(cold_disk: ColdDisk = :same, scene: fn()) {
  with_machine(cold_disk, () => {
    write_file("routers.csv", inventory)
    write_file("upgrades.csv", upgrades)
    write_file("mirror/index.html", "hola")
    for image in images { write_file("mirror/{image}", image) }
    scene()
  })
}

const leaving: List<Text> = ["old/1.bin", "wdr/0.bin", "wdr/3.bin"]
const staying: List<Text> = ["nano/1.bin", "wdr/1.bin", "wdr/4.bin", "wdr/5.bin"]

// The images that are whole in this folder.
fn images_in(folder: Str) -> List<Text> {
  images.filter(image => read_file("{folder}/{image}") == image)
}

test "a preview names the routers that justify each survivor" {
  with_mirror(() => {
    expect run_command(previewing) == CommandResult { stdout: expected_preview }
    expect images_in("mirror") == images
  })
}

test "a preview warns of routers that the mirror already fails" {
  with_mirror(() => {
    write_file("routers.csv", "router,model,version,target\nA,wdr,5,1\nB,nano,7,1\nC\u{1b},wrd,1,5")
    expect run_command(previewing).stdout.contains("""
      Warnings
        nano: B runs 7, which is in neither the mirror nor the upgrade table
        wdr: A already can't get from 5 to 1
        wrd: the mirror has no images of this model, for C\u{fffd}

      """)
  })
}

test "a router that's stranded and has no recovery image gets both warnings" {
  with_mirror(() => {
    write_file("routers.csv", "router,model,version,target\nVic,wdr,2,50")
    expect run_command(previewing).stdout.contains("""
      Warnings
        wdr: Vic already can't get from 2 to 50
        wdr: Vic runs 2, and the mirror has no image to recover it with

      """)
  })
}

test "input that's missing or wrong is refused" {
  with_mirror(() => {
    expect_refused("x routers.csv upgrades.csv", "x: no such file or folder")
    expect_refused("mirror x upgrades.csv", "x: no such file or folder")
    expect_refused(
      "mirror upgrades.csv routers.csv",
      `upgrades.csv: there's no column named "router"`,
    )

    write_file("upgrades.csv", "model,from,to\nwdr,1,")
    expect_refused(previewing, `upgrades.csv: line 2: "to" is blank`)

    write_file("upgrades.csv", "model,from,to\nwdr,1")
    expect_refused(
      previewing,
      "upgrades.csv: a row has a different number of cells than the header, on line 2",
    )

    write_file("upgrades.csv", "model,from,to\nwdr,\",3\nwdr,\",4")
    expect_refused(previewing, "upgrades.csv: line 2: a quote isn't closed until a later row")

    write_file("mirror/wdr/1.img", "again")
    expect_refused(previewing, "wdr/1.bin and wdr/1.img are images of the same version")
  })
}

test "nothing moves if an input is refused" {
  with_mirror(() => {
    (file, contents) = each(
      ("routers.csv", concat(["router,model,version,target\n"])),
      ("routers.csv", concat([inventory, "\nOlost,wdr,3,5,baixa"])),
      ("routers.csv", concat([inventory, "\nOlost,wdr,3", [0xe0], ",5,"])),  // It's in Latin-1.
      ("upgrades.csv", concat([upgrades, "\nwdr,5"])),
      ("mirror/wdr/1.img", concat(["again"])),
    )

    write_file(file, contents)
    _ = refusal_of(pruning)
  })
}

test "stray quotes can't hide a router, even if a line with a quote isn't a whole row" {
  with_mirror(() => {
    rows =
      each("Gurb,wdr,5,5,\"\nVic,wdr,1,5,\",Pau", "Gurb,wdr,5,5,,\"Pau\nVic,wdr,1,5,,\no Anna\"")

    write_file("routers.csv", "router,model,version,target,notes,keys\n{rows}")
    expect_refused(pruning, "routers.csv: line 2: a quote isn't closed until a later row")
    expect images_in("mirror") == images
  })
}

test "a model that reads the same as its folder finds its images" {
  with_mirror(() => {
    (folder, model) = each(
      ("loco", "loco\u{200b}"),  // It's pasted from a web page, as is the next.
      ("loco m5", "loco\u{a0}m5"),
      ("estacio\u{301}", "estació"),  // The folder was made on a Mac.
    )

    write_file("mirror/{folder}/1.bin", "recovery")
    write_file("routers.csv", "router,model,version,target\nGurb,{model},1,1")
    expect run_command(pruning).exit_code == 0
    expect read_file("mirror/{folder}/1.bin") == "recovery"
  })
}

test "the mirror and cold storage can each be a whole disk, with a lost+found" {
  with_mirror(:separate, () => {
    for folder in ["mirror", "cold"] {
      write_file("{folder}/lost+found/1.bin", "orphan")
      set_mode("./{folder}/lost+found", 0)
    }

    expect run_command(pruning).exit_code == 0
    expect images_in("mirror") == staying and images_in("cold") == leaving
  })
}

test "a preview reads a spreadsheet's tables, and an ending in capitals" {
  with_wdr3600(just_gurb, () => {
    header = "\u{feff}Target;Notes;Router;Model;Version\r\n;;;;\r\n"
    row = "23.05;\"teulada, nord\r\nclaus al bar\";Gurb; WDR3600 ;15.05\r\n"
    write_file("routers.csv", header + row)
    with_commas = read_file("upgrades.csv") else panic("it was written")
    write_file("upgrades.csv", with_commas.replace(",", "\t"))
    scenarios.remove_file("mirror/wdr3600/18.06.bin")
    write_file("mirror/wdr3600/18.06.IMG.GZ", "b".repeat(1500))
    stdout = """
      wdr3600
        keep   wdr3600/15.05.bin (10 B)
                 installed on Gurb
        leave  wdr3600/18.06.IMG.GZ (1.5 kB)
        keep   wdr3600/19.07.bin (20 B)
                 stepping stone for Gurb
        keep   wdr3600/23.05.bin (40 B)
                 target of Gurb
        route  15.05 > 19.07 > 23.05 for Gurb

      Staying: 3 images, 70 B. Leaving: 1 image, 1.5 kB.

      """

    expect_run(previewing, stdout)
  })
}

test "sizes are in powers of a thousand" {
  with_mirror(() => {
    write_file("mirror/old/1.bin", "x".repeat(1500))
    expect run_command(previewing).stdout.contains("leave  old/1.bin (1.5 kB)")
  })
}

test "a report that nobody reads is a failure, and nothing moves" {
  with_mirror(() => {
    process = start_command(pruning)
    process.close_output()
    expect process.wait_for_exit(1m) == 3
    expect images_in("mirror") == images
  })
}

test "pruning moves what the preview listed, and a second run moves nothing" {
  with_mirror(each(ColdDisk.all), () => {
    stdout = "{expected_preview}Moved to cold storage: 3 images, 27 B.\n"
    expect run_command(pruning) == CommandResult { stdout }
    expect images_in("mirror") == staying and images_in("cold") == leaving
    expect read_file("mirror/index.html") == "hola"
    expect run_command(pruning).stdout.ends_with("Moved to cold storage: 0 images, 0 B.\n")
  })
}

test "a different file in cold storage is never replaced, and the rest still move" {
  with_mirror(each(ColdDisk.all), () => {
    other = each("wdr/0.BIN", "wdr/0.bin and more", "wdr/", "")
    write_file("cold/wdr/0.bin", other)
    expect run_command(pruning) == CommandResult {
      exit_code: 1,
      stdout: "{expected_preview}Moved to cold storage: 2 images, 18 B.\n",
      stderr: """
        stepstone: wdr/0.bin: cold storage has another file of that name
        stepstone: couldn't move 1 image, 9 B

        """,
    }

    expect read_file("cold/wdr/0.bin") == other and images_in("mirror").has("wdr/0.bin")
  })
}

test "of two images that cold storage has a file for, only the identical one leaves" {
  with_wdr3600(just_gurb, () => {
    write_file("mirror/wdr3600/14.07.bin", "zzzzzzzz")
    write_file("cold/wdr3600/14.07.bin", "zzzzzzzy")
    write_file("cold/wdr3600/18.06.bin", "b".repeat(30))
    var expected = all_files()
    _ = expected.swap_remove("mirror/wdr3600/18.06.bin")
    first_report = """
      wdr3600
        leave  wdr3600/14.07.bin (8 B)
        keep   wdr3600/15.05.bin (10 B)
                 installed on Gurb
        leave  wdr3600/18.06.bin (30 B)
        keep   wdr3600/19.07.bin (20 B)
                 stepping stone for Gurb
        keep   wdr3600/23.05.bin (40 B)
                 target of Gurb
        route  15.05 > 19.07 > 23.05 for Gurb

      Staying: 3 images, 70 B. Leaving: 2 images, 38 B.

      """

    result = run_command(pruning)
    expect result.stdout == "{first_report}Moved to cold storage: 1 image, 30 B.\n"
    expect result.exit_code == 1 and result.stderr.contains("wdr3600/14.07.bin")
    expect all_files() == expected

    next_report = first_report
      .replace("  leave  wdr3600/18.06.bin (30 B)\n", "")
      .replace("2 images, 38 B", "1 image, 8 B")
    expect_run(previewing, next_report)
  })
}

test "whichever image can't move, all the others do" {
  with_mirror(each(ColdDisk.all), () => {
    stuck = each(leaving)
    write_file("cold/{stuck}", "another file")
    expect run_command(pruning).exit_code == 1
    expect images_in("cold") == leaving.filter(image => image != stuck)
  })
}

test "nothing moves if an earlier run's folder in cold storage can't be synced" {
  with_mirror(() => {
    write_file("cold/old/0.bin", "old/0.bin")
    set_mode("cold/old", 0)
    expect run_command(pruning)
      == CommandResult { exit_code: 1, stderr: "stepstone: cold/old: access is denied\n" }
    expect images_in("mirror") == images
  })
}

test "cold storage has to exist, apart from the mirror" {
  with_mirror(() => {
    expect_refused("{previewing} --move-to x", "x: no such file or folder")
    for cold in ["mirror", "mirror/wdr", "."] {
      expect_refused(
        "{previewing} --move-to {cold}",
        "cold storage and the mirror have to be separate folders",
      )
    }

    expect images_in("mirror") == images
  })
}

// With only Gurb, the plan keeps version 3 and moves 4. With Vic too, it's the other way around.
test "two runs at once act as if one ran after the other" {
  with_mirror(() => {
    write_file("gurb.csv", "router,model,version,target\nGurb,wdr,1,5")
    write_file("mirror/wdr/3.bin", "small")
    check_concurrent(each(pruning, previewing), "mirror gurb.csv upgrades.csv --move-to cold")
  })
}

test "an image that's already in cold storage just leaves the mirror" {
  with_mirror(each(ColdDisk.all), () => {
    write_file("cold/wdr/0.bin", "wdr/0.bin")
    expect run_command(pruning).exit_code == 0
    expect images_in("mirror") == staying and images_in("cold") == leaving
  })
}

test "if cold storage is full, the images stay in the mirror" {
  with_mirror(:separate, () => {
    edit_disk(disk => { disk.free_bytes = 4 })
    expect run_command(pruning).exit_code == 1
    expect images_in("mirror") == images
  })
}

test "whatever fails, no image is lost, and another run finishes the job" {
  set_time_limit(120s)
  with_mirror(each(ColdDisk.all), () => {
    set_nfs(each(false, true))
    exit_code = simulate(() => run_command(pruning).exit_code)
    if each(true, false) { scenarios.power_loss() }
    in_mirror = images_in("mirror")
    in_cold = images_in("cold")
    expect staying.all(image => in_mirror.has(image))
    expect leaving.all(image => in_mirror.has(image) or in_cold.has(image))
    if exit_code == 0 { expect in_mirror == staying }

    expect run_command(pruning).exit_code == 0
    scenarios.power_loss()
    expect images_in("mirror") == staying and images_in("cold") == leaving
  })
}

data Upload { replaced_the_original: Bool, survived: Bool }

// A stalled upload opens and empties its file, as `cp` does, but only writes it once the run is
// over.
type Pace = at_once | stalled

// Starts to upload wdr/0.bin while a run is paused before that file operation, if it has so many.
fn upload_before(operation: Int, cold_disk: ColdDisk, pace: Pace, build: Str) -> Upload? {
  var upload: Upload? = none
  with_mirror(cold_disk, () => {
    (_, started) = sim.pause_at_file_operation(
      operation,
      1m,
      () => run_command(pruning),
      _ => {
        is_there = read_file("mirror/wdr/0.bin") is not none
        (is_there, start_upload(pace, build))
      },
    )

    (replaced_the_original, unfinished) = started else return
    if unfinished is some(file) { on_machine(() => file.add(build)) }

    survived = ["mirror", "cold"].any(folder => read_file("{folder}/wdr/0.bin") == build)
    upload = Upload { replaced_the_original, survived }
  })

  upload
}

// Returns the open file, if it has still to be written.
fn start_upload(pace: Pace, build: Str) -> io.File? {
  if pace == :stalled {
    return on_machine(() => file_changes.create("mirror/wdr/0.bin"))
  }

  write_file("mirror/wdr/0.bin", build)
  none
}

// No system can check a file and remove it in one step, so an upload that doesn't take the mirror's
// lock is lost if it lands between the two. That's before one of the removal's own two operations.
test "an image that's uploaded during its move survives, up to the removal itself" {
  (cold_disk, build) = (each(ColdDisk.all), each("a longer build", "wdr/0.BIN", "short"))
  pace = each(Pace.all)
  var uploads = List<Upload>()
  while upload_before(uploads.size + 1, cold_disk, pace, build) is some(upload) {
    uploads.push(upload)
  }

  removal =
    uploads.find_last_where(upload => upload.replaced_the_original) else panic("it was there")
  for at, upload in uploads {
    expect upload.survived or (cold_disk == :separate and removal - 1 <= at <= removal)
  }
}
