import ./samples { chain_with, helix }
import ./survey { Settings }

type FewBins = Int where 1 <= it <= 24

fn svg_of(model: [Residue], references: [Pair], bins: FewBins = 12) -> Text {
  to_svg(Survey(model, references, Settings { shares: [50, 90], bins, smoothing: 30.0 }), "Title")
}

fn between(text: Str, opening: Str, closing: Str) -> Text {
  (text.cut_text(opening).1 else panic("no {opening} in {text}")).cut_text(closing).0
}

fn number(text: Str) -> F64 { text.to_float() else panic("{text} isn't a number") }

fn mark_lines(svg: Str) -> List<Text> {
  between(svg, "<g id='marks'>\n", "</g>").lines().map(line => "{line}")
}

// Goes only by the picture's text. A point on a cell's left or lower side is in that cell.
fn is_on_shading(svg: Str, mark_line: Str, bins: Int) -> Bool {
  [x, y] = between(mark_line, "translate(", ")").words().map(number) else panic("two numbers")
  across = ((x - 84.0) * 100.0).round() * F64(bins) / 72000.0
  down = ((y - 88.0) * 100.0).round() * F64(bins) / 72000.0
  svg.lines().filter(line => line.contains("class='region'")).any(line => {
    between(line, " d='", "'").split('z').any(box => {
      box != ""
        and number(between(box, "M", " ")) <= across < number(between(box, "H", "v"))
        and 0.0 < down - number(between(box, " ", "H")) <= 1.0
    })
  })
}

test "each usable residue has one mark, which is red just when it's off the shading" (
  pairs: List<Pair>,
  references: List<Pair>,
  bins: FewBins,
) {
  svg = svg_of(chain_with([helix] + pairs + [helix]), references + [helix], bins)
  lines = mark_lines(svg)
  expect lines.size == pairs.size
  for at in 0..pairs.size {
    expect lines.count(line => line.contains("A:ALA {at + 2}:")) == 1
  }

  for line in lines {
    expect line.contains("class='outlier'") != is_on_shading(svg, line, bins)
  }
}

test "phi runs to the right and psi runs up" {
  svg = svg_of(chain_with([helix, Pair { phi: -9000, psi: 13501 }, helix]), [helix])
  expect between(mark_lines(svg)[0], "translate(", ")") == "264 177.98"
}

test "glycine and proline have their own shapes" {
  var model = samples.helix_of(5)
  model[1].name = "Gly"
  model[2].name = "P"
  expect mark_lines(svg_of(model, [helix])).map(line => between(line, " d='", "'"))
    == [Shape.triangle.outline, Shape.square.outline, Shape.circle.outline]
}

test "a name can't add markup to the picture" {
  var model = samples.helix_of(3)
  for edit residue in model { residue.name = "<script>&\u{1}" }
  svg = svg_of(model, [helix])
  expect svg.contains("&lt;script&gt;&amp;")
  expect not svg.contains("<script>") and not svg.contains("\u{1}")
}

type Damage = intact | lose_n | lose_ca | lose_c | stray_ca | other_chain

test "every residue is plotted once or listed with a reason, and every outlier is named" (
  residues: List<(Pair, Damage)>,
) {
  var model = chain_with(residues.map(residue => residue.0))
  for at, edit residue in model {
    match residues[at].1 {
      :intact => {}
      :lose_n => residue.atoms.n = none
      :lose_ca => residue.atoms.ca = none
      :lose_c => residue.atoms.c = none
      :stray_ca => residue.atoms.ca = residue.atoms.c
      :other_chain => residue.chain = "B"
    }
  }

  svg = svg_of(model, [helix])
  named = between(svg, ">Outliers (", ">Not plotted (")
  omitted = between(svg, ">Not plotted (", "</g>")
  for residue in model {
    name = ">{residue.label()}: "
    drawn = mark_lines(svg).filter(line => line.contains(name))
    expect drawn.size + omitted.count(name) == 1
    expect not omitted.contains("{name}<")
    expect named.count(name) == drawn.count(line => line.contains("class='outlier'"))
  }
}

test "the legend says what each region really holds" {
  sheet = Pair { phi: -12000, psi: 13000 }
  svg = svg_of(chain_with([helix, helix, sheet, sheet, helix]), [helix, helix, helix, sheet])
  expect between(svg, ">50%<", ">90%<").contains(">3 references, 1 residue<")
  expect between(svg, ">90%<", ">Residues<").contains(">4 references, 3 residues<")
}

test "only outliers are named beside their marks" {
  svg = svg_of(chain_with([helix, helix, Pair { phi: 7000, psi: -10000 }, helix]), [helix])
  names = between(svg, "<g id='labels'>", "</g>")
  expect names.count("<text") == 1 and names.contains(">A:ALA 3<")
}
