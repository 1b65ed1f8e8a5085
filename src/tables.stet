// Reads the device inventory and the table of permitted upgrades, which are both CSV files.
// A row that can't be understood is never skipped, since some router may depend on it.
// Read the mirror first, because its models help to tell a row from a line of a note.
import csv
import unicode
import ./models { Model, Models, Router, Version, canonical }

pub type Problem =
  | not_csv(csv.ParseError)
  | no_column(Text)
  | no_rows
  | blank_cell(line: Size, column: Text)
  | bad_status(line: Size, status: Text)
  | rows_in_quotes(line: Size)

pub fn Problem.message(self) -> Text {
  match self {
    :not_csv(e) => "{e}"
    :no_column(column) => "there's no column named \"{column}\""
    :no_rows => "it lists no routers, so every image would leave"
    :blank_cell(line, column) => "line {line}: \"{column}\" is blank"
    :bad_status(line, status) => "line {line}: the status is \"{status}\", not active or retired"
    :rows_in_quotes(line) => "line {line}: a quote isn't closed until a later row"
  }
}

// A row of a table, with the names of its columns.
data Row { line: Size, names: [Text], cells: [Text] } where names.size == cells.size

fn Row.get(self, column: Str) -> Str? { @cells[try @names.find_where(name => name == column)] }

// Adds the routers that are in service.
pub fn add_inventory(edit models: Models, text: Str) {
  var has_rows = false
  each_row(text, ["router", "model", "version", "target"], Set.of(models.keys()), row => {
    has_rows = true
    if not is_in_service(row) { return }

    router = Router {
      name: filled_cell(row, "router"),
      installed: installed_version(row),
      target: canonical(filled_cell(row, "target")),
    }

    models.get_or_insert(canonical(filled_cell(row, "model")), Model {}).routers.push(router)
  })

  if not has_rows { fail Problem.no_rows }
}

pub fn add_upgrades(edit models: Models, text: Str) {
  each_row(text, ["model", "from", "to"], Set.of(models.keys()), row => {
    from = canonical(filled_cell(row, "from"))
    to = canonical(filled_cell(row, "to"))
    edit model = models.get_or_insert(canonical(filled_cell(row, "model")), Model {})
    model.upgrades.get_or_insert(from, []).push_unique(to)
  })
}

fn is_in_service(row: Row) -> Bool {
  status = row.get("status") else return true
  match canonical(status) {
    "" | "active" => true
    "retired" => false
    else => fail Problem.bad_status(row.line, status)
  }
}

fn installed_version(row: Row) -> Version? {
  version = canonical(cell(row, "version"))
  if version is "" | "?" | "unknown" { none } else { version }
}

fn cell(row: Row, column: Str) -> Text {
  unicode.trim(row.get(column) else panic("each_row checked the columns"))
}

fn filled_cell(row: Row, column: Str) -> Text {
  text = cell(row, column)
  if looks_blank(text) { fail Problem.blank_cell(row.line, column) }
  text
}

fn looks_blank(text: Str) -> Bool { canonical(text).is_empty() }

// Passes on each row below the header, apart from blank ones. The library's `named_reader` won't
// do, since it refuses a blank row that's short, and takes one at the top for the header.
fn each_row(text: Str, columns: [Str], known_models: Set<Text>, handle: fn(Row) fails Problem) {
  {
    separator = separator_of(text, columns)
    var reader = csv.reader(text, separator)
    names = if next_filled_row(edit reader) { column_names(reader) } else { List<Text>() }

    for column in columns {
      if not names.has(column) { fail Problem.no_column(column) }
    }

    model_at = names.find("model") else panic("both tables need a model")
    shape = RowShape { separator, least_cells: columns.size, model_at, known_models }
    if shape.hides_rows(reader.row) { fail Problem.rows_in_quotes(reader.line) }

    while next_filled_row(edit reader) {
      if shape.hides_rows(reader.row) { fail Problem.rows_in_quotes(reader.line) }
      if reader.row.size != names.size {
        fail csv.ParseError { line: reader.line, kind: :wrong_cell_count }
      }

      handle(Row { line: reader.line, names, cells: reader.row })
    }
  } catch csv.ParseError(e) {
    fail Problem.not_csv(e)
  }
}

// A spreadsheet that's set to Catalan separates cells with semicolons. Notes may hold any of the
// separators, so the right one is the one that finds the most of `columns` in the header.
fn separator_of(text: Str, columns: [Str]) -> csv.Separator {
  separators: List<csv.Separator> = [',', ';', '\t', '|']
  separators.max_by(separator => count_columns(text, separator, columns))
    else panic("there are four separators")
}

// A header with quotes is only valid CSV with its own separator, and has no columns with any other.
fn count_columns(text: Str, separator: csv.Separator, columns: [Str]) -> Int {
  var reader = csv.reader(text, separator)
  has_header = next_filled_row(edit reader) catch _ { false }
  if has_header { reader.row.count(name => columns.has(canonical(name))) } else { 0 }
}

fn next_filled_row(edit reader: csv.Reader) -> Bool {
  while reader.next() {
    if not reader.row.all(text => looks_blank(text)) { return true }
  }

  false
}

// What a row of some table looks like. `least_cells` counts the columns that the table has to have.
data RowShape {
  separator: csv.Separator,
  least_cells: Size,
  model_at: Size,
  known_models: Set<Text>,
}

// Two stray quotes, such as ditto marks, make a single cell of all that's between them. That's
// valid CSV, as a note of several lines is, so the two are told apart by how the lines read alone.
fn RowShape.hides_rows(self, cells: [Text]) -> Bool {
  if not cells.any(text => text.has('\n')) { return false }
  joined = cells.join("{Char(@separator)}")
  lines = joined.split('\n').map(line => line.split(@separator).list())

  // It begins as one row, and ends as another.
  if lines[0].size >= @least_cells and lines[lines.size - 1].size >= cells.size { return true }

  // Or some line, besides the one that the row's own model is on, is a row for a known model.
  own_line = cells.first_items(@model_at).sum(text => text.count("\n"))
  any i in 0..lines.size {
    i != own_line
      and lines[i].size >= @least_cells
      and lines[i].any(text => @known_models.has(canonical(text)))
  }
}

fn column_names(header: csv.Reader) -> List<Text> {
  names = header.row.map(name => canonical(name))
  headed = names.filter(name => not name.is_empty())
  if Set.of(headed).size < headed.size {
    fail csv.ParseError { line: header.line, kind: :duplicate_column }
  }

  names
}
