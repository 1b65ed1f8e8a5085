// Restores images to a mirror that has broken links, some of which lead to those images.
import file_details
import io
import random
import unix { FileControl }
import server/scenarios { CommandResult, run_command, write_file }
import ../examples { one_of }
import ./machine { expect_run, looking, make_link, on_machine, previewing, refusal_of, restoring }
import ./wdr3600 { tonas_images, tonas_preview, with_pruned_wdr3600 }

with scenarios

test "a broken link that a restore mends is reported as it will be afterward" {
  with_pruned_wdr3600(() => {
    make_link("mirror/stable", "wdr3600/old.bin")
    make_link("mirror/wdr3600/old.bin", "../wdr3600/15.05.bin")
    make_link("mirror/absolute", "/here/mirror/wdr3600/19.07.bin")
    on_machine(() => file_details.make_pipe("mirror/pipe", 0o644))
    make_link("mirror/wdr3600/broken.bin", "18.06.bin")
    make_link("mirror/wdr3600/detour.bin", "gone/../15.05.bin")
    make_link("mirror/wdr3600/inside.bin", "23.05.bin/1")
    write_file("mirror/wdr3600/old.bin.sha256", "0".repeat(64))
    expect refusal_of(restoring).contains("wdr3600/old.bin in cold storage: it doesn't match")

    scenarios.remove_file("mirror/wdr3600/old.bin.sha256")
    shown = run_command(restoring).stdout
    expect shown.contains("linked as stable") and shown.contains("linked as absolute")
    expect shown.contains("keep   wdr3600/old.bin (10 B)")
    expect shown.replace("fetch", "keep ").starts_with(run_command(previewing).stdout)
  })
}

test "a broken link with a doubled slash is listed, and doesn't stop a restore" {
  with_pruned_wdr3600(() => {
    make_link("mirror/wdr3600/latest", "/here/mirror//wdr3600/gone.bin")
    stdout = tonas_preview.replace("left alone\n", "left alone\n  wdr3600/latest\n")
    expect run_command(looking) == CommandResult { stdout }
    expect_run(
      restoring,
      "{stdout}Restored from cold storage: 2 images, 30 B.\n",
      restores: tonas_images,
    )
  })
}

test "a restore is refused if such a link would let a returning image leave again" {
  with_pruned_wdr3600(() => {
    make_link("mirror/wdr3600/18.06.bin", "15.05.bin")
    expect refusal_of(each(looking, restoring))
      == "stepstone: wdr3600/19.07.bin: it would leave again, once a broken link in the mirror works"
        + " (wdr3600/18.06.bin)\n"
  })
}

// The second would be a small stepping stone, if it led to 15.05.
const drawn_links: List<Text> = ["latest", "18.06.bin", "old.bin"]

// A path from the folder wdr3600, spelled as carelessly as a script might.
fn draw_target(edit rng: random.Rng) -> Text {
  starts: List<Text> = [
    "", "../wdr3600/", "/here/mirror/wdr3600/", "/here/mirror/wdr3600/", "gone/../",
  ]
  names = drawn_links + ["15.05.bin", "15.05.bin", "19.07.bin", "23.05.bin", "gone.bin"]
  slashes: List<Text> = ["/", "/", "//", "///", "/./"]
  start = if rng.chance(0.03) { "/here/cold/" } else { one_of(edit rng, starts) }
  end = if rng.chance(0.2) { one_of(edit rng, ["/", "/.", "/..", "/1.bin"]) } else { "" }
  path = start + one_of(edit rng, names) + end
  path.split('/').map(name => "{name}").join(one_of(edit rng, slashes))
}

// Returns what the restore printed.
fn check_drawn_links(seed: Int) -> Text {
  var rng = random.new(seed), printed = ""
  with_pruned_wdr3600(() => {
    for link in drawn_links {
      target = draw_target(edit rng)
      on_machine(() => {
        folder = io.Folder.open_to_edit("mirror/wdr3600")
        expect FileControl.any_link_in(target, folder.handle, link) is :done
      })
    }

    is_refused_anyway = run_command(previewing).exit_code != 0
    result = run_command(restoring)
    printed = result.stdout + result.stderr
    if result.exit_code == 0 {
      expect result.stdout.replace("fetch", "keep ").starts_with(run_command(previewing).stdout)
      expect not result.stdout.contains("  leave  ")
    } else {
      expect is_refused_anyway or result.stderr.contains("it would leave again")
      expect drawn_links.any(link => result.stderr.contains("wdr3600/{link}"))
    }
  })

  printed
}

test "however links are spelled, a restore reports them as they'll be, or names one" (seed: u32) {
  _ = check_drawn_links(seed)
}

test "the drawn links are mended, left broken and refused" {
  printed = List.filled_by(150, seed => check_drawn_links(seed))
  for words in ["linked as", "\n  wdr3600/old.bin\n", "leave again", "can't be followed"] {
    expect printed.count(text => text.contains(words)) >= 5
  }
}
