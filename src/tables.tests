import random
import ./examples

const header = "router,model,version,target,status\n"

fn inventory(text: Str) -> Models {
  var found: Models = Map()
  add_inventory(edit found, text)
  found
}

fn upgrade_table(text: Str) -> Models {
  var found: Models = Map()
  add_upgrades(edit found, text)
  found
}

fn only_router(installed: Version?) -> Models {
  Map.of_pairs([("m", Model { routers: [Router { name: "Gurb", installed, target: "2a" }] })])
}

test "an inventory is read however a spreadsheet wrote it" {
  text = each(
    "router,model,version,target\nGurb,m,1a,2a",
    "\u{feff}Target;Notes; Router ;Model;Version\r\n2A;\"teulada, nord\";Gurb ;M\u{a0}; 1A\r\n;;;;\r\n",
    "{header}Gurb,m,1a,2a,\n\n",
    "{header}Gurb,m,1a,2a,Active\nVic,,,,retired\n",
  )
  expect inventory(text) == only_router("1a")
}

test "a blank row is ignored, wherever it is and however many cells it has" {
  blank = each("", "  ", "\u{a0}", ";", "; ;;;", ";;;;;;;")
  var lines: List<Text> = ["router;model;version;target;notes", "Gurb;m;1a;2a;teulada, nord"]
  lines.insert(each(0..=2), blank)
  expect inventory(lines.join("\n")) == only_router("1a")
}

test "commas in the notes below a blank row aren't taken for the separator" {
  rows = "Gurb;m;1;2;peers: a, b, c, d, e, f\n".repeat(3)
  expect inventory("router;model;version;target;notes\n  \n{rows}").get("m")?.routers.size == 3
}

test "commas in a heading or in a long note aren't taken for the separator" {
  (heading, note) = each(
    ("notes (lloc, claus, contacte, telèfon, horari, altres)", "nord, teulada"),
    ("\"notes\"", "\"nord\na, b\nc, d\ne, f\n\""),
  )
  expect inventory("router;model;version;target;{heading}\nGurb;m;1a;2a;{note}")
    == only_router("1a")
}

test "a table that's written properly is read, whatever other separators its notes hold" (
  seed: u32,
) {
  var rng = random.new(seed)
  separator = each(",", ";", "\t", "|")
  pieces = ["a", " ", "\"", "\n", ",", ";", "\t", "|"].filter(piece => piece != separator)
  count = 1 + rng.below(3)
  var text = ""
  for row in ["router,model,version,target,"] + List.filled(count, "Gurb,m,1a,2a,") {
    note = List.filled_by(rng.below(40), _ => pieces[rng.below(pieces.size)]).join("")
    text.add("{row.replace(",", separator)}\"{note.replace(`"`, `""`)}\"\n")
  }

  expect inventory(text).get("m")?.routers
    == List.filled(count, Router { name: "Gurb", installed: "1a", target: "2a" })
}

test "columns with no name are ignored" {
  expect inventory("router,,model,version,target,\nGurb,x,m,1a,2a,y") == only_router("1a")
}

test "a version can be left unknown" {
  expect inventory("{header}Gurb,m,{each("", " ", "?", "Unknown")},2a,") == only_router(none)
}

test "two rows with one name both count" {
  expect inventory("{header}Gurb,m,1,3,\nGurb,m,2,3,").get("m")?.routers.size == 2
}

test "an inventory that can't be trusted is refused" {
  expect inventory(header) fails :no_rows
  expect inventory("") fails :no_column("router")
  expect inventory("router,model,target\nGurb,m,2") fails :no_column("version")
  expect inventory("{header}Gurb,m,1,2,\nVic,,1,2,") fails :blank_cell(3, "model")
  expect inventory("{header} ,m,1,2,") fails :blank_cell(2, "router")
  expect inventory("{header}Gurb,m,1,,") fails :blank_cell(2, "target")
  expect inventory("{header}Gurb,m,1,2,baixa") fails :bad_status(2, "baixa")
  expect inventory("{header}Gurb,m,1") fails :not_csv(_)
  expect inventory("{header}Gurb,m,1,2,,") fails :not_csv(_)
  expect inventory("router,model,version,Version,target\nGurb,m,1,2,3") fails :not_csv(_)
}

test "a cell or a row with nothing to see in it is blank" {
  nothing = each("\u{200b}", " \u{200e} ")
  expect inventory("{header}Gurb,{nothing},1a,2a,") fails :blank_cell(2, "model")
  expect inventory("{header}{nothing}\nGurb,m,1a,2a,") == only_router("1a")
}

test "upgrades are kept apart by model, and a repeated one counts once" {
  expect upgrade_table("model,from,to\nm,1,2\nn,2,3\nM,1,3A\nm,1,2") == Map.of_pairs([
    ("m", Model { upgrades: examples.upgrades("1>2 1>3a") }),
    ("n", Model { upgrades: examples.upgrades("2>3") }),
  ])
}

test "every cell of an upgrade is compared without its spaces or case" {
  row = "{each("m", " M\u{a0}")},{each("1a", " 1A\u{a0}")},{each("2b", " 2B\u{a0}")}"
  expect upgrade_table("Model, FROM ,To\n{row}")
    == Map.of_pairs([("m", Model { upgrades: examples.upgrades("1a>2b") })])
}

test "cells may be separated by commas, semicolons, tabs or bars" {
  text = "router,model,version,target\nGurb,m,1a,2a".replace(",", each(",", ";", "\t", "|"))
  expect inventory(text) == only_router("1a")
}

test "an upgrade needs all three of its cells" {
  expect upgrade_table("model,from,to\n,1,2") fails :blank_cell(2, "model")
  expect upgrade_table("model,from,to\nm,,2") fails :blank_cell(2, "from")
  expect upgrade_table("model,from\nm,1") fails :no_column("to")
}

// CSV reads all that's between two quotes as one cell, so Vic's images would leave with no warning.
test "two stray quotes can't hide a row in a cell" {
  (opening, closing) = each((`"`, `"`), (`"nord`, `dish of 20"`))
  between = each("", "\n", ",,\n", "Tona,m,1,3,\n")
  rows = "Gurb,m,1,3,{opening}\n{between}Vic,m,2,3,{closing}"
  expect inventory("router,model,version,target,notes\n{rows}") fails :rows_in_quotes(2)
  expect upgrade_table("model,from,to\nm,1,2\nm,\",3\nm,\",4") fails :rows_in_quotes(3)
}

test "two stray quotes can't hide a row in the header" {
  expect inventory(
    "router,model,version,target,\"\nVic,m,2,3,\"\nGurb,m,1,3,"
  ) fails :rows_in_quotes(1)
}

// What's been found before the tables are read, if the mirror has just the model m.
fn mirror_of_m() -> Models { Map.of_pairs([("m", Model {})]) }

// Writes out a table, with one more column at `notes_at`, and each row but the header cut short by
// the number of cells in `missing`.
fn ragged_table(lines: [Str], notes_at: Int, missing: [Int]) -> Text {
  var text = ""
  for i, line in lines {
    var cells = line.split(',').list()
    cells.insert(notes_at, "notes")
    if i > 0 { cells.truncate(cells.size - missing[i - 1]) }
    text.add("{cells.join(",")}\n")
  }

  text
}

fn with_two_quotes_anywhere(text: Str, check: fn(Str)) {
  for opening in 0..=text.size {
    for closing in opening..=text.size {
      check("{text[..opening]}\"{text[opening..closing]}\"{text[closing..]}")
    }
  }
}

test "wherever two quotes land, an inventory is refused or loses no router" {
  lines: List<Str> = [
    "router,model,version,target,status",
    "A,m,1,3,",
    each("B,m,2,3,retired", "B,gone,2,3,retired"),
    "C,m,2,3,",
  ]
  whole = ragged_table(lines, each(0..=4), [each(0, 1), 0, 0])
  with_two_quotes_anywhere(whole, text => {
    var found = mirror_of_m()
    add_inventory(edit found, text) catch _ { return }
    expect found.values().sum(model => model.routers.size) == 2
  })
}

test "wherever two quotes land, an upgrade table is refused or loses no upgrade" {
  whole = ragged_table(["model,from,to,by", "m,1,2,", "m,2,3,"], each(0..=3), [each(0, 1), 0])
  with_two_quotes_anywhere(whole, text => {
    var found = mirror_of_m()
    add_upgrades(edit found, text) catch _ { return }
    expect found.get("m")?.upgrades == examples.upgrades("1>2 2>3")
  })
}

test "a note of several lines can be in any column, and may mention a model" {
  var names = "router,model,version,target".split(',').list()
  var cells = "Gurb,m,1a,2a".split(',').list()
  at = each(0..=4)
  names.insert(at, "notes")
  cells.insert(at, "\"teulada, nord\nm\nclaus: a, b, c, d, e\nPau\"")
  var found = mirror_of_m()
  add_inventory(edit found, "{names.join(",")}\n{cells.join(",")}")
  expect found == only_router("1a")
}

test "a note may still run over several lines" {
  text = "router,model,version,target,notes\nGurb,m,1a,2a,\"teulada, nord\nclaus: a, b, c, d, e\nf, g, h, i\""
  expect inventory(text) == only_router("1a")
}

test "a note may end with a line break" {
  expect inventory("router,model,version,target,notes\nGurb,m,1a,2a,\"nord\n\"")
    == only_router("1a")
}

test "a damaged inventory is refused or loses no row" (position: u8, new_byte: u8) {
  var bytes = copy "{header}Gurb,m,1,2,active\nVic,m,?,2,\n".bytes
  bytes[Int(position) % bytes.size] = new_byte
  found = inventory(bytes.utf8() else return) catch _ { return }
  expect found.values().sum(model => model.routers.size) == 2
}
