// Draws a small network at random, and writes it out as its volunteers might have. The tests know
// what it means from how it was drawn, so they use nothing of the program's to read it.
import codec
import file_details
import io
import random { Rng }
import sha256
import server/scenarios { write_file }
import ./examples { one_of }

// Models and versions are in lower case here, however they're spelled in the files.
pub data Image { model: Text, version: Text, folder: Text, name: Text, contents: Text }
pub data Upgrade { model: Text, from: Text, to: Text }
pub data Router { name: Text, model: Text, installed: Text?, target: Text }

// A symbolic link. It's among the network's images too, with the contents of the one it leads to.
pub data Link { image: Image, leads_to: Image }

// `others` has the files in the mirror that aren't images, and their contents.
pub data Network {
  images: List<Image> = [],
  links: List<Link> = [],
  others: Map<Text, Text> = Map(),
  upgrades: List<Upgrade> = [],
  routers: List<Router> = [],
  retired: List<Router> = [],
}

pub fn Image.path(self) -> Text { "{@folder}/{@name}" }

// The models use the same versions, so a mix-up between two of them shows.
pub const model_names: List<Text> = ["apu", "nano", "wdr"]
const versions: List<Text> = ["1a", "2b", "3c", "4d", "5e", "6f", "7g"]

const endings: List<Text> = [
  ".bin", ".img", ".img.gz", ".itb", ".npk", ".tar", ".tar.gz", ".trx", ".ubi",
]

fn any_case(edit rng: Rng, name: Str) -> Text {
  if rng.chance(0.3) { name.upper_ascii() } else { name }
}

pub fn draw(edit rng: Rng) -> Network {
  var network = Network {}
  for model in model_names {
    if rng.chance(0.85) { network.draw_images(edit rng, model) }
    network.draw_upgrades(edit rng, model)
    for _ in 0..rng.below(5) {
      network.routers.push(draw_router(edit rng, model, "R{network.routers.size}"))
    }

    network.retired.push(draw_router(edit rng, model, "Retired"))
  }

  rng.shuffle(edit network.routers)
  rng.shuffle(edit network.upgrades)
  network
}

fn Network.draw_images(edit self, edit rng: Rng, model: Str) {
  for version in versions {
    folder = any_case(edit rng, model)
    name = any_case(edit rng, "{version}{one_of(edit rng, endings)}")
    image = Image {
      model,
      version,
      folder,
      name,
      contents: "{model}{version}{"*".repeat(rng.below(12))}",
    }

    match rng.below(20) {
      0 | 1 => {}
      2 => @others[image.path()] = ""
      3 => @others["{image.path()}.sha256"] = "checksum"
      4 if not @images.is_empty() => @add_link(image, @images[rng.below(@images.size)])
      else => @images.push(image)
    }
  }
}

fn Network.add_link(edit self, image: Image, leads_to: Image) {
  if @links.any(link => link.image == leads_to) { return }
  link = Link { image: Image { ..image, contents: leads_to.contents }, leads_to }
  @images.push(link.image)
  @links.push(link)
}

// Most upgrades skip at most two versions, so routes are long and there's a choice among them.
fn Network.draw_upgrades(edit self, edit rng: Rng, model: Str) {
  for i, from in versions {
    for j, to in versions {
      if rng.chance(if i < j <= i + 3 { 0.65 } else { 0.03 }) {
        @upgrades.push(Upgrade { model, from, to })
      }
    }
  }
}

// Nothing names the version "9z", so it stands for a typing mistake.
fn draw_router(edit rng: Rng, model: Str, name: Str) -> Router {
  installed: Text? = match rng.below(25) {
    0 => none
    1 => "9z"
    2..=6 => one_of(edit rng, versions)
    else => one_of(edit rng, versions[..3])
  }

  target = match rng.below(12) {
    0 => "9z"
    1 | 2 => one_of(edit rng, versions)
    else => one_of(edit rng, versions[5..])
  }

  Router { name, model, installed, target }
}

// Writes mirror/, routers.csv and upgrades.csv on the simulated machine.
pub fn Network.write(self, edit rng: Rng) {
  scenarios.main_host().edit_disk(disk => { disk.folders["mirror"] = true })
  for path, contents in @others { write_file("mirror/{path}", contents) }
  for image in @images { write_file("mirror/{image.path()}", image.contents) }
  for link in @links { replace_with_link(link) }

  var routers = List<List<Text>>()
  for router in @routers {
    routers.push(router_row(edit rng, router, one_of(edit rng, ["", "active"])))
  }

  for router in @retired {
    routers.insert(rng.below(routers.size + 1), router_row(edit rng, router, "retired"))
  }

  write_file(
    "routers.csv",
    table_text(edit rng, ["router", "model", "version", "target", "status"], routers),
  )

  var upgrades = List<List<Text>>()
  for upgrade in @upgrades {
    upgrades.push(any_spellings(edit rng, [upgrade.model, upgrade.from, upgrade.to]))
  }

  write_file("upgrades.csv", table_text(edit rng, ["model", "from", "to"], upgrades))
}

fn replace_with_link(link: Link) {
  scenarios.main_host().run_function(() => {
    mirror = io.Folder.open_to_edit("mirror")
    mirror.remove(link.image.path())
    file_details.make_symlink_below(mirror, link.image.path(), "../{link.leads_to.path()}")
  })
}

fn router_row(edit rng: Rng, router: Router, status: Str) -> List<Text> {
  installed = router.installed else one_of(edit rng, ["", "?", "unknown"])
  [router.name] + any_spellings(edit rng, [router.model, installed, router.target, status])
}

fn any_spellings(edit rng: Rng, names: [Text]) -> List<Text> {
  spaces: List<Text> = ["", "", "", " ", "\u{a0}"]
  names.map(name => one_of(edit rng, spaces) + any_case(edit rng, name) + one_of(edit rng, spaces))
}

// The columns come in any order, with one more for notes, and some rows are blank.
fn table_text(edit rng: Rng, columns: [Text], rows: [List<Text>]) -> Text {
  separator = one_of(edit rng, [",", ";", "\t", "|"])
  var order = List.filled_by(columns.size + 1, i => i), lines = List<Text>()
  rng.shuffle(edit order)
  for row in [any_spellings(edit rng, columns)] + rows {
    if rng.chance(0.05) { lines.push(separator.repeat(rng.below(7))) }
    cells = row + [one_of(edit rng, ["", "notes", "\"roof, north;\nask for the key\""])]
    lines.push(order.map(i => cells[i]).join(separator))
  }

  lines.join(one_of(edit rng, ["\n", "\r\n"]))
}

// Whether a router could fetch the image now. Unlike `read_file`, this follows a link.
pub fn Image.is_in_mirror(self) -> Bool {
  scenarios.main_host().run_function(() => {
    mirror: Path = "mirror"
    path = mirror.inside(@path()) else panic("an image's path is plain")
    io.exists(path) and io.read_text(path) == @contents
  })
}

// What a checksum file that's right for the image may hold.
pub fn Image.good_checksum(self, edit rng: Rng) -> Text {
  any_case(edit rng, sum_of(@contents)) + one_of(edit rng, ["", "\r\n", "  {@name}\n", "\t*other"])
}

// The first two are of an image that has since been cut off, or has changed but kept its size.
pub fn Image.bad_checksum(self, edit rng: Rng) -> Text {
  sum = sum_of(@contents)
  one_of(edit rng, [
    sum_of("{@contents} and the rest"),
    sum_of(@contents.upper_ascii()),
    "",
    sum[..62],
    "{sum}00",
    "{@name} {sum}",
  ])
}

fn sum_of(contents: Str) -> Text { codec.hex(sha256.sha256(contents)) }
