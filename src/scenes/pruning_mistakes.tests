// Makes mistakes in the tables and the files of one model, and then previews or prunes.
import server/scenarios { CommandResult, read_file, run_command, write_file }
import ./machine {
  expect_refused, expect_run, make_folder, previewing, pruning, refusal_of, rename,
}
import ./wdr3600 { just_gurb, with_wdr3600 }

with scenarios

test "a mistyped target protects its model, and other models are still pruned" {
  routers = """
    Gurb,wdr3600,15.05,23.5,
    Vic,wdr3600,19.07,23.5,
    Tona,apu2,22.03,22.03,
    Seva,apu2,21.02,99,retired
    """

  with_wdr3600(routers, () => {
    write_file("mirror/apu2/21.02.img.gz", "eeeee")
    write_file("mirror/apu2/22.03.img.gz", "fffffff")
    stdout = """
      apu2
        leave  apu2/21.02.img.gz (5 B)
        keep   apu2/22.03.img.gz (7 B)
                 installed on Tona

      wdr3600
        keep   wdr3600/15.05.bin (10 B)
                 installed on Gurb
                 protected by the missing route of Vic
        keep   wdr3600/18.06.bin (30 B)
                 protected by the missing route of Gurb, Vic
        keep   wdr3600/19.07.bin (20 B)
                 installed on Vic
                 protected by the missing route of Gurb
        keep   wdr3600/23.05.bin (40 B)
                 protected by the missing route of Gurb, Vic

      Warnings
        wdr3600: Gurb already can't get from 15.05 to 23.5
        wdr3600: Vic already can't get from 19.07 to 23.5

      Staying: 5 images, 107 B. Leaving: 1 image, 5 B.
      Moved to cold storage: 1 image, 5 B.

      """

    expect run_command(pruning) == CommandResult { stdout }
  })
}

test "a mistyped version protects its model, and empty or hidden files aren't images" {
  with_wdr3600("Vic,wdr3600,15.5,23.05,", () => {
    write_file("mirror/wdr3600/18.06.bin", "")
    rename("mirror/wdr3600/19.07.bin", "mirror/wdr3600/.19.07.bin")
    write_file("mirror/lost+found/1.bin", "orphan")
    stdout = """
      wdr3600
        keep   wdr3600/15.05.bin (10 B)
                 protected by the unknown version of Vic
        keep   wdr3600/23.05.bin (40 B)
                 protected by the unknown version of Vic

      Not images, so left alone
        wdr3600/.19.07.bin
        wdr3600/18.06.bin

      Warnings
        wdr3600: Vic runs 15.5, which is in neither the mirror nor the upgrade table

      Staying: 2 images, 50 B. Leaving: 0 images, 0 B.
      Moved to cold storage: 0 images, 0 B.

      """

    expect_run(pruning, stdout)
  })
}

test "two ditto marks that would hide a router stop a move" {
  with_wdr3600(just_gurb, () => {
    rows = "Gurb,wdr3600,23.05,23.05,\"\nVic,wdr3600,15.05,23.05,\"\n"
    write_file("routers.csv", "router,model,version,target,notes\n{rows}")
    expect_refused(pruning, "routers.csv: line 2: a quote isn't closed until a later row")
  })
}

test "a missing stepping stone protects its model, and other routes are shown" {
  with_wdr3600("Gurb,wdr3600,14.07,23.05,\nVic,wdr3600,19.07,23.05,", () => {
    write_file(
      "upgrades.csv",
      "model,from,to\nwdr3600,14.07,17.01\nwdr3600,17.01,23.05\nwdr3600,19.07,23.05\n",
    )

    stdout = """
      wdr3600
        keep   wdr3600/15.05.bin (10 B)
                 protected by the missing route of Gurb
        keep   wdr3600/18.06.bin (30 B)
                 protected by the missing route of Gurb
        keep   wdr3600/19.07.bin (20 B)
                 installed on Vic
                 protected by the missing route of Gurb
        keep   wdr3600/23.05.bin (40 B)
                 target of Vic
                 protected by the missing route of Gurb
        route  19.07 > 23.05 for Vic

      Warnings
        wdr3600: Gurb already can't get from 14.07 to 23.05
        wdr3600: Gurb runs 14.07, and the mirror has no image to recover it with

      Staying: 4 images, 100 B. Leaving: 0 images, 0 B.

      """

    expect run_command(previewing) == CommandResult { stdout }
  })
}

test "the installed image of a router with no route can be another's stepping stone" {
  with_wdr3600("Gurb,wdr3600,15.05,23.05,\nTypo,wdr3600,18.06,23.5,", () => {
    expect run_command(previewing).stdout.contains("  route  15.05 > 18.06 > 23.05 for Gurb\n")
  })
}

test "an empty upgrade table frees nothing until the target is what's installed" {
  (target, moved) = each(("23.05", "0 images, 0 B"), ("15.05", "3 images, 90 B"))
  with_wdr3600("Gurb,wdr3600,15.05,{target},", () => {
    write_file("upgrades.csv", "model,from,to\n")
    expect run_command(pruning).stdout.ends_with("Moved to cold storage: {moved}.\n")
  })
}

test "a misspelled model stops a move, and a preview just warns" {
  with_wdr3600("Gurb,wdr360,15.05,23.05,\nVic,wdr3600,23.05,23.05,", () => {
    expect refusal_of(pruning) == """
      stepstone: wdr360: the mirror has no folder for this model, for Gurb
      stepstone: correct each model's name, or make an empty folder if the mirror doesn't serve it

      """

    stdout = """
      wdr3600
        leave  wdr3600/15.05.bin (10 B)
        leave  wdr3600/18.06.bin (30 B)
        leave  wdr3600/19.07.bin (20 B)
        keep   wdr3600/23.05.bin (40 B)
                 installed on Vic

      Warnings
        wdr360: the mirror has no images of this model, for Gurb

      Staying: 1 image, 40 B. Leaving: 3 images, 60 B.

      """

    expect run_command(previewing) == CommandResult { stdout }
  })
}

test "without --model, a missing folder stops even a move that has nothing to move" {
  with_wdr3600("Gurb,wdr3600,?,23.05,\nVic,wdr360,15.05,23.05,", () => {
    expect refusal_of(pruning).contains("wdr360: the mirror has no folder")
  })
}

test "a folder with no images is enough, and a retired router needs none" {
  routers = "Gurb,wdr3600,15.05,23.05,\nTona,edgerouter,1.10,2.0,\nSeva,wrt54g,8.09,10.03,retired"
  with_wdr3600(routers, () => {
    write_file("mirror/EdgeRouter/README.txt", "Not served here.\n")
    stdout = """
      wdr3600
        keep   wdr3600/15.05.bin (10 B)
                 installed on Gurb
        leave  wdr3600/18.06.bin (30 B)
        keep   wdr3600/19.07.bin (20 B)
                 stepping stone for Gurb
        keep   wdr3600/23.05.bin (40 B)
                 target of Gurb
        route  15.05 > 19.07 > 23.05 for Gurb

      Not images, so left alone
        EdgeRouter/README.txt

      Warnings
        edgerouter: the mirror has no images of this model, for Tona

      Staying: 3 images, 70 B. Leaving: 1 image, 30 B.
      Moved to cold storage: 1 image, 30 B.

      """

    expect run_command(pruning) == CommandResult { stdout }
  })
}

test "a file, a deeper folder or a row of upgrades doesn't pass for a model's folder" {
  with_wdr3600("Tona,edge x,1,2,", () => {
    file = each("mirror/edge x", "mirror/old/edge x/1.bin", "cold/edge x/1.bin", "upgrades.csv")
    write_file(file, "model,from,to\nedge x,1,2")
    expect refusal_of(pruning).contains("edge x: the mirror has no folder")

    make_folder("mirror/Edge\u{a0}X")
    expect run_command(pruning).exit_code == 0
  })
}

// A line of the log would be cut off at 1,000 bytes.
test "a refusal names any number of routers, and they can't steer the terminal" {
  names = List.filled_by(300, i => "router{i}")
  rows = names.map(name => "{name},wdr360,1,2,\n").join("")
  with_wdr3600("{rows}\u{1b}[31mVic,wdr360,1,2,", () => {
    expect refusal_of(pruning).contains("for {names.join(", ")}, \u{fffd}[31mVic\n")
  })
}

test "a cut-off stepping stone stops a preview and a move" {
  with_wdr3600(just_gurb, () => {
    write_file("mirror/wdr3600/18.06.bin", "b")
    write_file(
      "mirror/wdr3600/18.06.bin.sha256",
      "7a3f7ddc3d6aa0a3fb4fb4c965e0c3f37991ce1be5ed24fc98dcd318cb287e32  18.06.bin\n",
    )

    expect_refused(each(previewing, pruning), "wdr3600/18.06.bin: it doesn't match its checksum")
  })
}

test "so does a checksum file that doesn't begin with a sum" {
  with_wdr3600(just_gurb, () => {
    write_file("mirror/wdr3600/23.05.bin.sha256", "<html>404 Not Found</html>\n")
    expect_refused(
      each(previewing, pruning),
      "wdr3600/23.05.bin: its checksum file doesn't begin with a SHA-256 sum",
    )
  })
}

test "a missing folder and a failed checksum don't hide each other" {
  with_wdr3600("Gurb,wdr3600,15.05,23.05,\nVic,wdr360,15.05,23.05,", () => {
    write_file("mirror/wdr3600/23.05.bin.sha256", "")
    message = refusal_of(pruning)
    expect message.contains("wdr360: ") and message.contains("wdr3600/23.05.bin: ")
  })
}

test "good checksums pass, a leaving image isn't checked, and checksum files stay" {
  with_wdr3600(just_gurb, () => {
    write_file("mirror/wdr3600/18.06.bin.sha256", "{"0".repeat(64)}  18.06.bin\n")
    write_file(
      "mirror/wdr3600/19.07.bin.sha256",
      "2BC3A47FE2DEED4E05A0BEB6851CBC94B76ABF71C60C8138C1D3D0CB07F01E3E",
    )
    write_file(
      "mirror/wdr3600/23.05.bin.sha256",
      "1074c3d56ba74f8c5bc2e4d260925e5fc9ec104cc000848b66289d0897c4942a"
        + " *openwrt-23.05-sysupgrade.bin\n",
    )

    stdout = """
      wdr3600
        keep   wdr3600/15.05.bin (10 B)
                 installed on Gurb
        leave  wdr3600/18.06.bin (30 B)
        keep   wdr3600/19.07.bin (20 B)
                 stepping stone for Gurb
        keep   wdr3600/23.05.bin (40 B)
                 target of Gurb
        route  15.05 > 19.07 > 23.05 for Gurb

      Not images, so left alone
        wdr3600/18.06.bin.sha256
        wdr3600/19.07.bin.sha256
        wdr3600/23.05.bin.sha256

      Staying: 3 images, 70 B. Leaving: 1 image, 30 B.
      Moved to cold storage: 1 image, 30 B.

      """

    expect run_command(pruning) == CommandResult { stdout }
    expect read_file("mirror/wdr3600/18.06.bin.sha256") is not none
  })
}
