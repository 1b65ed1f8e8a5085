// Makes the mistakes that stop a restore.
import file_details
import io
import server/scenarios { run_command, write_file }
import ./machine {
  expect_refused, looking, make_link, on_machine, previewing, pruning, refusal_of, rename,
  restoring,
}
import ./wdr3600 {
  bring_tona_back, tona_is_back, tonas_images, with_pruned_wdr3600, with_tona_retired,
}

with scenarios

test "a cut-off image doesn't come back" {
  with_pruned_wdr3600(() => {
    write_file("cold/wdr3600/19.07.bin", "c".repeat(12))
    expect_refused(
      each(looking, restoring),
      "wdr3600/19.07.bin in cold storage: it doesn't match its checksum",
    )
  })
}

test "nor does one whose path is taken by an empty file, a folder or a broken link" {
  with_pruned_wdr3600(() => {
    on_machine(() => match each("file", "folder", "link") {
      "file" => io.save("mirror/wdr3600/15.05.bin", "")
      "folder" => io.make_folders("mirror/wdr3600/15.05.bin")
      else => file_details.make_symlink("gone", "mirror/wdr3600/15.05.bin")
    })

    expect_refused(
      each(looking, restoring),
      "wdr3600/15.05.bin: something else in the mirror has that name",
    )
  })
}

test "a restore's refusal names every image at fault, and no other" {
  with_pruned_wdr3600(() => {
    for file in ["15.05.bin", "18.06.bin", "23.05.bin.sha256"] {
      write_file("mirror/wdr3600/{file}", "")
    }

    for version in ["18.06", "19.07"] { write_file("cold/wdr3600/{version}.bin.sha256", "") }
    named = refusal_of(each(looking, restoring))
      .lines()
      .map(line => "{line.cut('/').1?.first_bytes(5) else line}")
    expect named.sorted() == ["15.05", "19.07", "23.05"]
  })
}

test "a restore needs separate cold storage, with one image of each version" {
  with_pruned_wdr3600(() => {
    option = "{previewing} {each("--look-in", "--restore-from")}"
    expect_refused("{option} x", "x: no such file or folder")
    expect refusal_of("{option} cold/README").contains("cold/README: ")

    write_file("mirror/cold/wdr3600/19.07.bin", "c".repeat(20))
    for cold in ["mirror", "mirror/wdr3600", "mirror/cold", "."] {
      expect refusal_of("{option} {cold}").contains("have to be separate folders")
    }

    write_file("cold/wdr3600/18.06.img", "again")
    expect refusal_of("{option} cold").contains("wdr3600/18.06.bin and wdr3600/18.06.img are")
  })
}

test "a run takes only one of the options that name cold storage" {
  with_pruned_wdr3600(() => {
    command =
      each("{restoring} --move-to cold", "{looking} --move-to cold", "{restoring} --look-in cold")
    expect refusal_of(command).contains("only one of --move-to, --look-in and --restore-from")
  })
}

test "a restore doesn't remake a renamed folder, so pruning is still refused" {
  with_tona_retired(() => {
    expect run_command(pruning).exit_code == 0
    rename("mirror/wdr3600", "mirror/tl-wdr3600")
    bring_tona_back()
    expect refusal_of(each(looking, restoring)) == """
      stepstone: wdr3600/18.06.bin: the mirror has no folder spelled "wdr3600"
      stepstone: correct each folder's name, or make an empty folder of that name in the mirror

      """

    expect refusal_of(pruning).contains("wdr3600: the mirror has no folder")
  })
}

test "another spelling, a file or a link doesn't pass for a returning image's folder" {
  with_pruned_wdr3600(() => {
    rename("mirror/wdr3600", "mirror/WDR3600")
    match each("nothing", "file", "link") {
      "file" => write_file("mirror/wdr3600", "notes")
      "link" => make_link("mirror/wdr3600", each("gone", "WDR3600/23.05.bin"))
      else => {}
    }

    message = refusal_of(each(looking, restoring))
    expect tonas_images.all(file => message.contains("{file}: the mirror has no folder spelled"))
  })
}

test "a missing folder doesn't hide a restore's other mistakes, nor they it" {
  with_pruned_wdr3600("{tona_is_back}\nSeva,apu2,1,1,", () => {
    for file in ["apu2/1.img", "wdr3600/18.06.img", "wdr3600/19.07.bin.sha256"] {
      write_file("cold/{file}", "x".repeat(50))
    }

    write_file("mirror/wdr3600/15.05.bin", "")
    expect refusal_of(each(looking, restoring)) == """
      stepstone: wdr3600/18.06.bin and wdr3600/18.06.img are images of the same version in cold storage
      stepstone: wdr3600/19.07.bin in cold storage: its checksum file doesn't begin with a SHA-256 sum
      stepstone: wdr3600/15.05.bin: something else in the mirror has that name
      stepstone: apu2/1.img: the mirror has no folder spelled "apu2"
      stepstone: correct each folder's name, or make an empty folder of that name in the mirror

      """
  })
}

const sum_of_18_06 = "7a3f7ddc3d6aa0a3fb4fb4c965e0c3f37991ce1be5ed24fc98dcd318cb287e32"

test "a cut-off image doesn't come back once its folder is spelled another way" {
  with_tona_retired(() => {
    write_file("mirror/wdr3600/18.06.bin.sha256", "{sum_of_18_06}  18.06.bin\n")
    expect run_command(pruning).exit_code == 0
    write_file("cold/wdr3600/18.06.bin", "b")
    rename("mirror/wdr3600", "mirror/WDR3600")
    if each(true, false) { write_file("mirror/wdr3600/.keep", "") }
    bring_tona_back()
    expect refusal_of(each(looking, restoring)).contains(
      "wdr3600/18.06.bin in cold storage: it doesn't match its checksum (WDR3600/18.06.bin.sha256)\n"
    )

    // The whole image does come back, whatever another model's checksum file says.
    write_file("cold/wdr3600/18.06.bin", "b".repeat(30))
    write_file("mirror/wdr3600/.keep", "")
    write_file("mirror/wdr3600-v2/18.06.bin.sha256", "0".repeat(64))
    expect run_command(restoring).stdout.ends_with("Restored from cold storage: 1 image, 30 B.\n")
  })
}
