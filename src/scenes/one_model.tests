// Prunes one model at a time, by --model.
import server/scenarios { CommandResult, check_concurrent, run_command, write_file }
import ./machine {
  expect_refused, expect_run, make_folder, previewing, pruning, refusal_of, set_mode, with_machine,
}

with scenarios

// One model's name begins with another's, and one folder isn't spelled as its model is.
fn with_four_models(scene: fn()) {
  with_machine(() => {
    for (file, size) in [
      ("wdr/1.bin", 4),
      ("wdr/2.bin", 6),
      ("wdr/3.bin", 3),
      ("wdr/4.bin", 5),
      ("wdr-v2/1.bin", 7),
      ("wdr-v2/2.bin", 8),
      ("wdr-v2/3.bin", 9),
      ("apu/1.bin", 2),
      ("apu/2.bin", 10),
      ("Nano M5/1.bin", 11),
      ("Nano M5/2.bin", 12),
      ("index.html", 2),
      ("wdr/notes.txt", 1),
      ("wdr/old/0.bin", 1),
      ("wdr-v2/notes.txt", 1),
    ] {
      write_file("mirror/{file}", "x".repeat(size))
    }

    steps = "wdr,1,2\nwdr,1,3\nwdr,2,4\nwdr,3,4\nwdr-v2,2,3\napu,1,2\nnano m5,1,2\n"
    write_file("upgrades.csv", "model,from,to\n{steps}")
    write_file("routers.csv", four_routers)
    scene()
  })
}

const four_routers = """
  router,model,version,target,status
  Gurb,wdr,1,4,
  Vic,wdr-v2,2,3,
  Seva,apu,?,2,
  Tona,nano m5,1,2,retired

  """

const wdr_preview = """
  wdr
    keep   wdr/1.bin (4 B)
             installed on Gurb
    leave  wdr/2.bin (6 B)
    keep   wdr/3.bin (3 B)
             stepping stone for Gurb
    keep   wdr/4.bin (5 B)
             target of Gurb
    route  1 > 3 > 4 for Gurb

  Not images, so left alone
    wdr/notes.txt
    wdr/old/0.bin

  Staying: 3 images, 12 B. Leaving: 1 image, 6 B.

  """

const wdr_move = "{wdr_preview}Moved to cold storage: 1 image, 6 B.\n"

const apu_preview = """
  apu
    keep   apu/1.bin (2 B)
             protected by the unknown version of Seva
    keep   apu/2.bin (10 B)
             protected by the unknown version of Seva

  Warnings
    apu: Seva has an unknown version

  Staying: 2 images, 12 B. Leaving: 0 images, 0 B.

  """

test "a model's preview has only its own images, files, warnings and totals" {
  with_four_models(() => {
    expect_run("{previewing} --model wdr", wdr_preview)
    expect_run("{previewing} --model apu", apu_preview)
  })
}

test "a model's move leaves the other models' images, needed or not" {
  with_four_models(() => {
    expect_run("{previewing} --model ' WDR ' --move-to cold", wdr_move, moves: ["wdr/2.bin"])
    stdout = """
      nano m5
        leave  Nano M5/1.bin (11 B)
        leave  Nano M5/2.bin (12 B)

      apu
        keep   apu/1.bin (2 B)
                 protected by the unknown version of Seva
        keep   apu/2.bin (10 B)
                 protected by the unknown version of Seva

      wdr-v2
        leave  wdr-v2/1.bin (7 B)
        keep   wdr-v2/2.bin (8 B)
                 installed on Vic
        keep   wdr-v2/3.bin (9 B)
                 target of Vic
        route  2 > 3 for Vic

      wdr
        keep   wdr/1.bin (4 B)
                 installed on Gurb
        keep   wdr/3.bin (3 B)
                 stepping stone for Gurb
        keep   wdr/4.bin (5 B)
                 target of Gurb
        route  1 > 3 > 4 for Gurb

      Not images, so left alone
        index.html
        wdr-v2/notes.txt
        wdr/notes.txt
        wdr/old/0.bin

      Warnings
        apu: Seva has an unknown version

      Staying: 7 images, 41 B. Leaving: 3 images, 30 B.

      """

    expect run_command(previewing) == CommandResult { stdout }
  })
}

test "a model with no router in service loses all its images" {
  with_four_models(() => {
    stdout = """
      nano m5
        leave  Nano M5/1.bin (11 B)
        leave  Nano M5/2.bin (12 B)

      Staying: 0 images, 0 B. Leaving: 2 images, 23 B.
      Moved to cold storage: 2 images, 23 B.

      """

    expect_run("{pruning} --model 'nano m5'", stdout, moves: ["Nano M5/1.bin", "Nano M5/2.bin"])
  })
}

test "--model needs a folder directly in the mirror, though an empty one will do" {
  with_four_models(() => {
    command = each(previewing, pruning)
    write_file("routers.csv", "{four_routers}Olost,edge,1,2,")
    for name in ["wrd", "Edge", "old", "wdr/old", "index.html", ""] {
      expect_refused(
        "{command} --model '{name}'",
        "the mirror has no folder for the model \"{name}\"",
      )
    }

    make_folder("mirror/Old")
    write_file("mirror/old", "This has the model's name, but isn't in its folder.")
    expect_run("{previewing} --model old", "Staying: 0 images, 0 B. Leaving: 0 images, 0 B.\n")
  })
}

test "--model can't be repeated, or used to bring images back" {
  with_four_models(() => {
    more =
      each("--model wdr", "--model apu --move-to cold", "--look-in cold", "--restore-from cold")
    expect refusal_of("{previewing} --model wdr {more}").contains("--model")
  })
}

test "a repeated --model is refused in either form, and the help doesn't offer it" {
  with_four_models(() => {
    expect refusal_of("--model=apu {pruning} {each("--model=wdr", "--model wdr")}")
      .contains("give --model only once")
    expect not run_command("--help").stdout.contains("repeated")

    // A file's name isn't the option, and other options can still be repeated.
    write_file("--model", four_routers)
    expect_run(
      "--move-to x --move-to cold --model=wdr -- mirror --model upgrades.csv",
      wdr_move,
      moves: ["wdr/2.bin"],
    )
  })
}

test "another model's input that can't be understood still stops the run" {
  with_four_models(() => {
    (file, contents, named) = each(
      ("routers.csv", four_routers.replace("?,2,", "?,2,broken"), "broken"),
      ("upgrades.csv", "model,from,to\napu,1,", "blank"),
      ("mirror/apu/1.img", "again", "apu/1.img"),
    )

    write_file(file, contents)
    expect refusal_of("{each(previewing, pruning)} --model wdr").contains(named)
  })
}

// If Olost is really a wdr, then the image that would leave is the one that it runs.
test "another model's mistake stops an image from leaving, and stops nothing else" {
  with_four_models(() => {
    (file, contents, named) = each(
      ("routers.csv", "{four_routers}Olost,wrd,2,4,", "wrd: the mirror has no folder"),
      ("mirror/wdr-v2/3.bin.sha256", "0".repeat(64), "wdr-v2/3.bin: it doesn't match"),
    )

    write_file(file, contents)
    expect refusal_of("{pruning} --model wdr").contains(named)
    expect_run("{previewing} --model wdr", wdr_preview)
    expect_run("{pruning} --model apu", "{apu_preview}Moved to cold storage: 0 images, 0 B.\n")
  })
}

test "a model's own checksums stop any run for it" {
  with_four_models(() => {
    model = each("wdr", "apu")
    write_file("mirror/{model}/1.bin.sha256", "0".repeat(64))
    expect_refused(
      "{each(previewing, pruning)} --model {model}",
      "{model}/1.bin: it doesn't match its checksum",
    )
  })
}

test "another model's needless image isn't checked, and its cold folder isn't opened" {
  with_four_models(() => {
    write_file("mirror/wdr-v2/1.bin.sha256", "0".repeat(64))
    write_file("cold/Nano M5/0.bin", "x")
    set_mode("cold/Nano M5", 0)
    expect_run("{pruning} --model wdr", wdr_move, moves: ["wdr/2.bin"])
    expect run_command("{pruning} --model 'nano m5'")
      == CommandResult { exit_code: 1, stderr: "stepstone: cold/Nano M5: access is denied\n" }
  })
}

test "two volunteers' runs at once act as if one ran after the other" {
  with_four_models(() => {
    other = each("{pruning} --model wdr-v2", "{pruning} --model wdr", pruning, previewing)
    check_concurrent("{pruning} --model wdr", other)
  })
}
