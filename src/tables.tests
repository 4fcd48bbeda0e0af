import tasks

const header = "chain,number,name,n_x,n_y,n_z,ca_x,ca_y,ca_z,c_x,c_y,c_z\n"
const row = "A,52A,GLY,1,2,3,4,5,6,7,8,-9.5\n"

fn glycine() -> Residue {
  atoms = Atoms { n: vec3(1.0, 2.0, 3.0), ca: vec3(4.0, 5.0, 6.0), c: vec3(7.0, 8.0, -9.5) }
  Residue { chain: "A", number: "52A", name: "GLY", atoms }
}

// Returns the line and the problem if `reader` refuses the table, and otherwise "accepted".
fn outcome<T: Owned>(reader: fn(Str) -> T fails BadTable, text: Str) -> Text {
  _ = reader(text) catch e { return "{e.line}: {e.problem}" }
  "accepted"
}

test "cells may be separated by commas, tabs or semicolons" {
  expect read_model((header + row).replace(",", each(",", ", ", "\t", ";"))) == [glycine()]
}

test "columns may be in any order and case, and the chain may be left out" {
  text = "\u{feff}Name,Number,B,C_X,C_Y,C_Z,CA_X,CA_Y,CA_Z,N_X,N_Y,N_Z\r\n"
    + "GLY,52A,20.1,7,8,-9.5,4,5,6,1,2,3\r\n"
  expect read_model(text) == [Residue { ..glycine(), chain: "" }]
}

test "extra columns may share a name" {
  expect read_model(header.replace("\n", ",b,b,B\n") + row.replace("\n", ",20,21,22\n"))
    == [glycine()]
}

test "an extra column may hold another separator" {
  text = each(
    "pdb, chain, number, name\tphi\tpsi\n1crn, A, 2, THR\t1\t2\n",
    "a|b|c|d,phi,psi\n1|2|3|4,1,2\n",
    "\tphi\t||||\tpsi\n\t1\t|\t2\n",
  )
  expect read_references(text) == [Pair { phi: 100, psi: 200 }]
}

// What the names and cells of extra columns are made of.
table Piece | text: Str {
  letter    | "b"
  capital   | "B"
  digit     | "1"
  space     | " "
  comma     | ","
  tab       | "\t"
  semicolon | ";"
  bar       | "|"
  quote     | `"`
  newline   | "\n"
  cr        | "\r"
}

data Extra { place: u8, name: List<Piece>, cell: List<Piece> }

// Writes a table of one row, with the extra columns put in among its own.
fn with_extras(names: Str, cells: Str, extras: [Extra], separator: csv.Separator) -> Text {
  var top = copy csv.rows(names, ',')[0], bottom = copy csv.rows(cells, ',')[0]
  for extra in extras {
    at = Int(extra.place) % (top.size + 1)
    top.insert(at, extra.name.map(piece => piece.text).join(""))
    bottom.insert(at, extra.cell.map(piece => piece.text).join(""))
  }

  var out = csv.Writer.for_programs(separator)
  out.write_row(top)
  out.write_row(bottom)
  out.take_text()
}

fn on_one_line(pieces: [Piece]) -> List<Piece> {
  pieces.filter(piece => piece is not :newline | :cr)
}

test "whatever extra columns a table has, it reads the same if each cell is on one line" (
  drawn: List<Extra>,
) {
  extras = drawn.map(extra => Extra {
    ..extra,
    name: on_one_line(extra.name),
    cell: on_one_line(extra.cell),
  })

  separator: csv.Separator = each(',', '\t', ';')
  expect read_model(with_extras(header, row, extras, separator)) == [glycine()]
  expect read_references(with_extras("phi,psi", "1,2", extras, separator))
    == [Pair { phi: 100, psi: 200 }]
}

const several_lines = "a quoted cell runs over several lines"

test "a line break in any cell is refused, with the line where its row starts" (
  extras: List<Extra>,
) {
  in_header = extras.any(extra => extra.name != on_one_line(extra.name))
  in_row = extras.any(extra => extra.cell != on_one_line(extra.cell))
  problem = if in_header {
    "1: {several_lines}"
  } else if in_row {
    "2: {several_lines}"
  } else {
    "accepted"
  }

  separator: csv.Separator = each(',', '\t', ';')
  expect outcome(read_model, with_extras(header, row, extras, separator)) == problem
  expect outcome(read_references, with_extras("phi,psi", "1,2", extras, separator)) == problem
  expect outcome(
    read_class_references,
    with_extras("phi,psi,class", "1,2,general", extras, separator),
  ) == problem
}

// What a person might type as a note, with no thought for CSV's rules.
table Note | text: Str {
  empty    | ""
  word     | "fine"
  ditto    | `"`
  quoted   | `"a, b"`
  opens    | `"weak`
  closes   | `density"`
}

test "a table that's accepted has a row for every line, whatever its notes say" (
  top: Note,
  notes: List<Note>,
) {
  var model = "{header.trim()},{top.text}\n", pairs = "phi,{top.text},psi,class\n"
  for at, note in notes {
    model.add("{row.trim().replace("52A", "{at}")},{note.text}\n")
    pairs.add("1,{note.text},2,general\n")
  }

  if outcome(read_model, model) == "accepted" { expect read_model(model).size == notes.size }
  if outcome(read_references, pairs) == "accepted" {
    expect read_references(pairs).size == notes.size
  }

  if outcome(read_class_references, pairs) == "accepted" {
    expect read_class_references(pairs).size == notes.size
  }
}

test "a line break is reported before any mistake that it causes" {
  (text, line) = each(
    ("\",phi,psi\n\",1,2\nx,3,4\n", 1),          // It hides the columns' names.
    ("phi,psi,a,b\n\n1,2,\",x\n3,4,x,\"\n", 3),  // It leaves too few cells.
    ("phi,psi\n1,2\n3,\"\n4,\"\n", 3),           // It isn't a number.
    ("phi,psi\r\n1,\"2\r\n\"\r\n", 2),           // It would be trimmed.
    ("phi,psi,a\n,,\"\n1,2,\"\n3,4,x\n", 2),     // Its row would be skipped.
  )
  expect outcome(read_references, text.replace(",", each(",", "\t", ";")))
    == "{line}: {several_lines}"
}

test "a column that's used can't be given twice" {
  name = each("chain", "name", "CA_X", " c_z")
  expect outcome(read_model, header.replace("\n", ",{name}\n") + row.replace("\n", ",1\n"))
    == "1: two columns have the same name"
}

test "a row has just as many cells as the header" {
  expect outcome(read_model, header + each(row.replace("\n", ",\n"), row.replace(",-9.5", "")))
    == "2: a row has a different number of cells than the header"
}

test "an atom with three empty cells is missing" {
  atoms = read_model(header + "A,1,GLY,1,2,3,,,,7,8,9\n")[0].atoms
  expect atoms.ca is none and atoms.n is not none and atoms.c is not none
}

test "a mistake in a model is reported with its line" {
  expect outcome(read_model, header) == "1: no residues follow the header"
  expect outcome(read_model, "").starts_with("1: the header lacks number, name, n_x")
  expect outcome(read_model, header.replace("ca_y", "y") + row) == "1: the header lacks ca_y"
  expect outcome(read_model, header + row.replace("GLY", "")) == "2: name is empty"
  expect outcome(read_model, header + row.replace(",4,", ",,")) == "2: ca_x is empty"
  expect outcome(read_model, header + row.replace("8", each("x", "nan", "inf", "1e999")))
    == "2: c_y isn't a number"
  expect outcome(read_model, header + row + "A,53,GLY\n").starts_with("3: ")
}

test "a residue can't be given twice, but two chains may share a number" {
  expect outcome(read_model, header + row + "\n" + row)
    == "4: A:GLY 52A has the same chain and number as line 2"
  expect read_model(header + row + row.replace("A,52A", "B,52A")).size == 2
}

test "a damaged model is read or refused" (position: u16, new_byte: u8?) {
  var input = copy (header + row + "B,1,\"PRO\",,,,4,5,6,7,8,9\n").bytes
  index = Int(position) % input.size
  if new_byte is some(byte) { input[index] = byte } else { input.truncate(index) }
  _ = tasks.isolated(
    limits: tasks.Limits { cpu: :total(1s), memory: 1 << 28 },
    () => outcome(read_model, input.utf8_lossy()).size,
  )
}

test "references read back as they were written" (first: Pair, others: List<Pair>) {
  pairs = [first] + others
  rows = pairs.map(pair => "{angles.text(pair.psi)},x,{angles.text(pair.phi)}\n")
  expect read_references("psi,source,phi\n" + rows.join("")) == pairs
}

expect read_references("phi\tpsi\n300\t180\n") == [Pair { phi: -6000, psi: -18000 }]

type Degrees = Decimal(6)
type Millionths = Int where -180_000_000 < it < 180_000_000

// Reads an angle as it is, and as it's written a full turn away. Both have to give what exact
// decimal arithmetic does.
fn expect_rounded(millionths: Millionths) {
  exact = Degrees.units(millionths)
  turned = Degrees.units(millionths - millionths.sign() * 360_000_000)
  rounded = exact.round(2, :half_up) else panic("an angle is small")
  angle = if rounded == 180 { -18000 } else { rounded.units / 10_000 }
  expect read_references("phi,psi\n{exact},{turned}\n") == [Pair { phi: angle, psi: angle }]
}

test "a reference is rounded by its decimals, and is the same a full turn away" (
  millionths: Millionths,
) {
  expect_rounded(millionths)
}

test "every half is rounded away from zero, and its neighbors to the nearer side" {
  offset = each(4999, 5000, 5001)
  for hundredths in -18000..18000 { expect_rounded(hundredths * 10_000 + offset) }
}

test "a reference's rounding doesn't depend on how it's spelled" {
  (written, angle) = each(
    ("1.005", 101),
    ("-358.995", 101),
    ("+1005e-3", 101),
    ("2.96995E2", -6301),
    ("1.004999999999", 100),
    ("-358.995000000001", 100),
    ("-180", -18000),
    ("359.999999", 0),
  )
  pair = Pair { phi: angle, psi: angle }
  expect read_references("phi,psi\n{written},{written}\n") == [pair]
  expect read_class_references("phi,psi,class\n{written},{written},general\n")
    == [Reference { class: :general, pair }]
}

test "a mistake in the references is reported with its line" {
  expect outcome(read_references, "phi,psi\n") == "1: no angles follow the header"
  expect outcome(read_references, "-60,-45\n") == "1: the header lacks phi, psi"
  expect outcome(read_references, "phi,psi\n-60,\n") == "2: psi is empty"
  expect outcome(read_references, "phi,psi\n1,2\n{each("360", "-360", "999", "1e300")},0\n")
    .starts_with("3: phi must be above -360 and below 360")
}

expect outcome(read_references, "\n\nphi,psi\n") == "3: no angles follow the header"

test "blank lines above a table move any mistake down by as many lines" (blanks: u8) {
  above = "\n".repeat(blanks)
  (model, model_line) = each((header, 1), ("x\n", 1), (header + "A\n", 2), (header + row + row, 3))
  (pairs, pairs_line) = each(("phi,psi\n", 1), ("\"\n", 1), ("phi,psi\n1,2\n3,x\n", 3))
  expect outcome(read_model, above + model).starts_with("{model_line + blanks}: ")
  expect outcome(read_references, above + pairs).starts_with("{pairs_line + blanks}: ")
}

test "a reference row with neither angle is skipped" (first: Pair, others: List<Pair?>) {
  pairs = others + [some(first), none]
  empty = each(",", " , ", `"",""`)
  rows = pairs.map(each_pair => match each_pair {
    some(pair) => "{angles.text(pair.phi)},{angles.text(pair.psi)}\n"
    none => "{empty}\n"
  })

  text = ("phi,psi\n" + rows.join("")).replace(",", each(",", "\t", ";"))
  expect read_references(text) == pairs.filter_map(pair => pair)
}

test "a reference row with one angle is refused, and so is a table with no pair left" {
  expect outcome(read_references, "phi,psi\n1,2\n,\n3,\n") == "4: psi is empty"
  expect outcome(read_references, "phi,psi\n1,2\n,\n,4\n") == "4: phi is empty"
  expect outcome(read_references, "phi,psi\n,\n,\n") == "1: no angles follow the header"
}

test "references read back with their classes, in any letter case" (
  first: Reference,
  others: List<Reference>,
) {
  references = [first] + others
  rows = references.map(reference => {
    "{angles.text(reference.pair.psi)}, {reference.class.label} ,{angles.text(reference.pair.phi)}"
  })

  text = ("psi,class,phi\n" + rows.join("\n")).replace(",", each(",", "\t", ";"))
  expect read_class_references(each(text, text.upper_ascii())) == references
}

test "a class that's empty or unknown is reported with its line" {
  start = "phi,psi,class\n-63,-42,general\n,,\n"
  expect outcome(read_class_references, start + "-65,145, \n") == "4: class is empty"
  expect outcome(read_class_references, start + "-65,145,{each("proline", "ile_val", "GLY")}\n")
    == "4: class must be one of general, glycine, ile-val, pre-proline, trans-proline, cis-proline"
}

test "the class column is needed just once, unless classes aren't read" {
  expect outcome(read_class_references, "phi,psi\n-63,-42\n".replace(",", each(",", "\t", ";")))
    == "1: the header lacks class"

  twice = "phi,psi,class,Class\n1,2,,coil\n"
  expect outcome(read_class_references, twice) == "1: two columns have the same name"
  expect outcome(read_references, twice) == "accepted"
}

test "a row with neither angle is skipped, whatever its class" {
  skipped = "phi,psi,class\n,,{each("", "glycine", "coil")}\n"
  expect read_class_references(skipped + "1,2,general\n")
    == [Reference { class: :general, pair: Pair { phi: 100, psi: 200 } }]
  expect outcome(read_class_references, skipped) == "1: no angles follow the header"
  expect outcome(read_class_references, skipped + "1,,general\n") == "3: psi is empty"
}
