// Reads the tables that the user supplies. Columns are found by name, and others are ignored.
import csv
import vectors { vec3 }
import ./angles { Angle, Pair, Point }
import ./backbone { Atoms, Residue }
import ./classes { Class, Reference }

pub data BadTable { line: Int, problem: Text }

fn bad_csv(error: csv.ParseError) -> BadTable {
  BadTable { line: error.line, problem: "{error.kind.message()}" }
}

fn column_names(header: [Text]) -> List<Text> { header.map(name => name.trim().lower_ascii()) }

fn has_columns(text: Str, separator: csv.Separator, columns: [Text]) -> Bool {
  var rows = csv.reader(text, separator)
  _ = rows.next() catch _ { return false }
  names = column_names(rows.row)
  columns.all(column => names.has(column))
}

// Tabs come first. Names are trimmed of them, so a header with tabs may seem to fit another.
const separators: List<csv.Separator> = ['\t', ',', ';']

// What's in the extra columns can mislead a guess, so that's only for a header that fits none.
fn find_separator(text: Str, required: [Text]) -> csv.Separator {
  separators.first_where(separator => has_columns(text, separator, required))
    else csv.guess_separator(text)
}

// Returns false if no row is left. A cell of several lines is refused, since that's how two lone
// quotes, such as ditto marks, would swallow the rows between them.
fn next_row(edit rows: csv.Reader) -> Bool {
  claim if succeeds and result {
    every text in rows.row { not text.has('\n') and not text.has('\r') }
  }

  has_row = rows.next() catch e { fail bad_csv(e) }
  if has_row and rows.row.any(text => text.bytes.any(byte => byte is '\n' | '\r')) {
    fail BadTable { line: rows.line, problem: "a quoted cell runs over several lines" }
  }

  has_row
}

data Row { line: Int, names: [Text], cells: [Text] }

fn Row.get(self, column: Str) -> Str? { @cells[try @names.find(column)] }

// Calls `handle` for each row after the header, which has to have the `required` columns. Only
// those and the `optional` ones need names of their own. Returns the header's line.
fn each_row(text: Str, required: [Text], optional: [Text], handle: fn(Row) fails BadTable) -> Int {
  var rows = csv.reader(text, find_separator(text, required))
  _ = next_row(edit rows)
  (names, header_line) = (column_names(rows.row), rows.line)
  if (required + optional).any(column => names.count(name => name == column) > 1) {
    fail bad_csv(csv.ParseError { line: header_line, kind: :duplicate_column })
  }

  absent = required.filter(column => not names.has(column))
  if not absent.is_empty() {
    fail BadTable { line: header_line, problem: "the header lacks {absent.join(", ")}" }
  }

  while next_row(edit rows) {
    if rows.row.size != names.size {
      fail bad_csv(csv.ParseError { line: rows.line, kind: :wrong_cell_count })
    }

    handle(Row { line: rows.line, names, cells: rows.row })
  }

  header_line
}

fn cell(row: Row, column: Str) -> Str {
  (row.get(column) else panic("the header was checked for this column")).trim()
}

fn filled_cell(row: Row, column: Str) -> Str {
  text = cell(row, column)
  if text.is_empty() {
    fail BadTable { line: row.line, problem: "{column} is empty" }
  }

  text
}

fn number_cell(row: Row, column: Str) -> F64 {
  filled_cell(row, column).to_float()
    else fail BadTable { line: row.line, problem: "{column} isn't a number" }
}

// An atom is missing if all three of its cells are empty.
fn read_atom(row: Row, atom: Str) -> Point? {
  (x, y, z) = ("{atom}_x", "{atom}_y", "{atom}_z")
  if [x, y, z].all(column => cell(row, column).is_empty()) { return none }
  vec3(number_cell(row, x), number_cell(row, y), number_cell(row, z))
}

const model_columns: List<Text> = [
  "number", "name", "n_x", "n_y", "n_z", "ca_x", "ca_y", "ca_z", "c_x", "c_y", "c_z",
]

// Reads one residue from each row. A residue that's given twice is refused, since it would be
// plotted twice, or else we'd have to guess which row was meant.
pub fn read_model(text: Str) -> List<Residue> {
  var model = List<Residue>(), lines = Map<(Text, Text), Int>()
  header_line = each_row(text, model_columns, ["chain"], row => {
    residue = Residue {
      chain: (row.get("chain") else "").trim(),
      number: filled_cell(row, "number"),
      name: filled_cell(row, "name"),
      atoms: Atoms { n: read_atom(row, "n"), ca: read_atom(row, "ca"), c: read_atom(row, "c") },
    }

    key = (residue.chain, residue.number)
    if lines.get(key) is some(earlier) {
      problem = "{residue.label()} has the same chain and number as line {earlier}"
      fail BadTable { line: row.line, problem }
    }

    lines[key] = row.line
    model.push(residue)
  })

  if model.is_empty() {
    fail BadTable { line: header_line, problem: "no residues follow the header" }
  }

  model
}

// Tables may run from -180 to 180 or from 0 to 360. A full turn or more is refused, because
// programs write 360 or 999 for an angle that's undefined, and wrapping those would invent
// references.
fn angle_cell(row: Row, column: Str) -> Angle {
  degrees = number_cell(row, column)
  if degrees.abs() >= 360.0 {
    problem = "{column} must be above -360 and below 360; leave out rows with an undefined angle"
    fail BadTable { line: row.line, problem }
  }

  angles.from_degrees(degrees)
}

// Returns none if both angles are empty, as they are for an unusable residue in our own results.
fn read_pair(row: Row) -> Pair? {
  if cell(row, "phi").is_empty() and cell(row, "psi").is_empty() { return none }
  Pair { phi: angle_cell(row, "phi"), psi: angle_cell(row, "psi") }
}

// Makes a reference from each row that has angles, and refuses a table that has none.
fn read_rows_with_angles<T: Plain>(
  text: Str,
  columns: [Text],
  to_reference: fn(Row, Pair) -> T fails BadTable,
) -> List<T> {
  var references = List<T>()
  header_line = each_row(text, columns, [], row => {
    if read_pair(row) is some(pair) { references.push(to_reference(row, pair)) }
  })

  if references.is_empty() {
    fail BadTable { line: header_line, problem: "no angles follow the header" }
  }

  references
}

pub fn read_references(text: Str) -> List<Pair> {
  claim if succeeds { result.size > 0 }

  read_rows_with_angles(text, ["phi", "psi"], (_, pair) => pair)
}

fn class_cell(row: Row) -> Class {
  text = filled_cell(row, "class")
  Class.all.first_where(class => class.label.equals_no_case_ascii(text)) else {
    problem = "class must be one of {Class.all.map(class => class.label).join(", ")}"
    fail BadTable { line: row.line, problem }
  }
}

pub fn read_class_references(text: Str) -> List<Reference> {
  claim if succeeds { result.size > 0 }

  read_rows_with_angles(text, ["phi", "psi", "class"], (row, pair) => {
    Reference { class: class_cell(row), pair }
  })
}
