// Brings images back from cold storage.
import io
import server/scenarios {
  CommandResult, check_concurrent, read_file, run_command, start_command, write_file,
}
import ./machine {
  all_files, edit_disk, expect_run, looking, make_folder, on_machine, previewing, refusal_of,
  rename, restoring, set_mode, set_nfs,
}
import ./wdr3600 { just_gurb, tonas_images, tonas_preview, with_pruned_wdr3600, with_wdr3600 }

with scenarios

test "looking in cold storage shows what would come back, and changes nothing" {
  with_pruned_wdr3600(() => { expect_run(looking, tonas_preview) })
}

test "a restore copies what was previewed, and a second run copies nothing" {
  with_pruned_wdr3600(() => {
    expect_run(
      restoring,
      "{tonas_preview}Restored from cold storage: 2 images, 30 B.\n",
      restores: tonas_images,
    )

    again = tonas_preview.replace("fetch", "keep ").replace("2 images, 30 B", "0 images, 0 B")
    expect_run(restoring, "{again}Restored from cold storage: 0 images, 0 B.\n")
  })
}

test "the fewest bytes come back, and an image that could leave is free" {
  with_wdr3600("Gurb,apu2,1,9,\nVic,apu2,2,9,\nTona,apu2,6,9,", () => {
    on_machine(() => io.remove_tree("mirror/wdr3600"))
    for (version, size) in [(0, 4), (1, 5), (2, 5), (6, 5), (7, 50), (9, 9)] {
      write_file("mirror/apu2/{version}.img", "m".repeat(size))
    }

    for (version, size) in [(3, 10), (4, 10), (5, 15), (8, 1), (9, 5)] {
      write_file("cold/apu2/{version}.img", "c".repeat(size))
    }

    steps = "1,3 2,4 1,5 2,5 3,9 4,9 5,9 6,7 6,8 7,9 8,9".words().map(step => "apu2,{step}\n")
    write_file("upgrades.csv", "model,from,to\n{steps.join("")}")
    stdout = """
      apu2
        leave  apu2/0.img (4 B)
        keep   apu2/1.img (5 B)
                 installed on Gurb
        keep   apu2/2.img (5 B)
                 installed on Vic
        fetch  apu2/5.img (15 B)
                 stepping stone for Gurb, Vic
        keep   apu2/6.img (5 B)
                 installed on Tona
        keep   apu2/7.img (50 B)
                 stepping stone for Tona
        keep   apu2/9.img (9 B)
                 target of Gurb, Vic, Tona
        route  1 > 5 > 9 for Gurb
        route  2 > 5 > 9 for Vic
        route  6 > 7 > 9 for Tona

      Staying: 6 images, 89 B. Leaving: 1 image, 4 B.
      Coming back: 1 image, 15 B. Nothing leaves in this run.
      Restored from cold storage: 1 image, 15 B.

      """

    expect_run(restoring, stdout, restores: ["apu2/5.img"])
  })
}

test "installed images come back without a route, once they have a folder, and nothing else does" {
  routers = """
    Gurb,wdr3600,14.07,23.05,
    Vic,wdr3600,?,23.05,
    Tona,wdr3600,15.05,23.05,retired
    Seva,apu2,22.03,22.03,
    Olost,cpe510,1,1,
    Rupit,rb750,6,6,retired
    """

  with_pruned_wdr3600(routers, () => {
    scenarios.remove_file("mirror/wdr3600/19.07.bin.sha256")
    write_file("cold/wdr3600/14.07.bin", "zzzzzzzz")
    write_file("cold/apu2/22.03.img.gz", "fffffff")
    write_file("cold/rb750/6.bin", "x")
    write_file("cold/rb750/6.npk", "y")
    expect refusal_of(restoring).contains("apu2/22.03.img.gz: the mirror has no folder")

    write_file("mirror/apu2/.keep", "")
    stdout = """
      apu2
        fetch  apu2/22.03.img.gz (7 B)
                 installed on Seva

      wdr3600
        fetch  wdr3600/14.07.bin (8 B)
                 installed on Gurb
                 protected by the unknown version of Vic
        keep   wdr3600/23.05.bin (40 B)
                 protected by the unknown version of Vic
                 protected by the missing route of Gurb

      Not images, so left alone
        apu2/.keep

      Warnings
        wdr3600: Gurb already can't get from 14.07 to 23.05
        wdr3600: Vic has an unknown version
        cpe510: the mirror has no images of this model, for Olost

      Staying: 3 images, 55 B. Leaving: 0 images, 0 B.
      Coming back: 2 images, 15 B. Nothing leaves in this run.
      Restored from cold storage: 2 images, 15 B.

      """

    expect_run(restoring, stdout, restores: ["apu2/22.03.img.gz", "wdr3600/14.07.bin"])
  })
}

test "an image that doesn't fit is named and leaves nothing behind, and the next comes back" {
  with_pruned_wdr3600(() => {
    write_file("cold/wdr3600/15.05.bin", "a".repeat(900))
    var expected = all_files()
    expected["mirror/wdr3600/19.07.bin"] = List.filled(20, u8('c'))
    edit_disk(disk => { disk.free_bytes = 100 })
    result = run_command(restoring)
    expect result.exit_code == 1 and all_files() == expected
    expect result.stdout.ends_with("Restored from cold storage: 1 image, 20 B.\n")
    expect result.stderr.starts_with("stepstone: wdr3600/15.05.bin: ")
    expect result.stderr.ends_with("\nstepstone: couldn't restore 1 image, 900 B\n")
  })
}

test "whatever fails, a restore only adds whole images, and another run finishes the job" {
  set_time_limit(120s)
  with_pruned_wdr3600("Tona,wdr3600,19.07,23.05,\nSeva,apu2,1,1,", () => {
    write_file("cold/apu2/1.img", "This model's folder in the mirror is empty.")
    make_folder("mirror/apu2")
    set_nfs(each(false, true))
    before = all_files()
    var finished = copy before
    for file in ["apu2/1.img", "wdr3600/19.07.bin"] {
      finished["mirror/{file}"] = before.get("cold/{file}") else panic("it was written")
    }

    exit_code = simulate(() => run_command(restoring).exit_code)
    if each(true, false) { scenarios.power_loss() }
    after = all_files()
    expect before.all((file, contents) => after.get(file) == contents)
    expect after.all(
      (file, contents) => finished.get(file) == contents
        or (file.starts_with("mirror/") and file.ends_with("/.stepstone-partial"))
    )

    if exit_code == 0 { expect after == finished }

    expect run_command(restoring).exit_code == 0
    scenarios.power_loss()
    expect all_files() == finished
  })
}

test "a restore frees the room of old drafts, needed or not, and of nothing else" {
  with_pruned_wdr3600(() => {
    drafts = ["mirror/old/.stepstone-partial", "mirror/wdr3600/.stepstone-partial"]
    for file in drafts { write_file(file, "part of an image") }
    expect run_command(previewing).stdout.contains("  old/.stepstone-partial\n")
    expect run_command(looking) == CommandResult { stdout: tonas_preview }

    write_file("mirror/wdr3600/23.05.bin.sha256", "")
    _ = refusal_of(restoring)
    scenarios.remove_file("mirror/wdr3600/23.05.bin.sha256")

    others = ["mirror/.stepstone-partial", "mirror/old/1/.stepstone-partial", "mirror/old/.1.bin"]
    for file in others { write_file(file, "someone else's") }
    edit_disk(disk => { disk.free_bytes = 0 })
    expect run_command(restoring).stdout.ends_with("Restored from cold storage: 2 images, 30 B.\n")
    expect drafts.all(file => read_file(file) is none)
    expect others.all(file => read_file(file) is not none)
  })
}

test "a restore doesn't list old drafts, and they're gone from the next preview" {
  with_pruned_wdr3600(just_gurb, () => {
    scenarios.remove_file("mirror/wdr3600/19.07.bin.sha256")
    rename("cold/wdr3600/15.05.bin", "mirror/wdr3600/15.05.bin")
    write_file("mirror/wdr3600/.stepstone-partial", "ccc")
    write_file("mirror/apu2/.stepstone-partial", "e")
    report = """
      wdr3600
        keep   wdr3600/15.05.bin (10 B)
                 installed on Gurb
        fetch  wdr3600/19.07.bin (20 B)
                 stepping stone for Gurb
        keep   wdr3600/23.05.bin (40 B)
                 target of Gurb
        route  15.05 > 19.07 > 23.05 for Gurb

      Staying: 3 images, 70 B. Leaving: 0 images, 0 B.

      """

    totals = """
      Coming back: 1 image, 20 B. Nothing leaves in this run.
      Restored from cold storage: 1 image, 20 B.

      """

    expect run_command(restoring) == CommandResult { stdout: report + totals }
    expect_run(previewing, report.replace("fetch", "keep "))
  })
}

test "a draft that can't be removed is a failure, but the images still come back" {
  with_pruned_wdr3600(() => {
    write_file("mirror/old/.stepstone-partial", "part of an image")
    set_mode("mirror/old", 0o555)
    result = run_command(restoring)
    expect result.exit_code == 1 and result.stderr.contains("old/.stepstone-partial: ")
    expect result.stdout == "{tonas_preview}Restored from cold storage: 2 images, 30 B.\n"
  })
}

test "nothing comes back if nobody reads the report" {
  with_pruned_wdr3600(() => {
    before = all_files()
    process = start_command(restoring)
    process.close_output()
    expect process.wait_for_exit(1m) == 3 and all_files() == before
  })
}

test "a restore takes turns with any other run" {
  with_pruned_wdr3600(() => {
    write_file("gurb.csv", "router,model,version,target\nGurb,wdr3600,23.05,23.05")
    other = each(restoring, looking, previewing, "mirror gurb.csv upgrades.csv --move-to cold")
    check_concurrent(restoring, other)
  })
}
