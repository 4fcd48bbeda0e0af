import ./angles { Pair }
import ./backbone { Residue }
import ./classes { Class, Reference }
import ./panel_view { Shape }
import ./panels { Settings }
import ./picture { Picture, Spot, numbers_in, panels_in }
import ./regions { Share }
import ./samples { Amino, Damage, chain_with, damaged_chain, helix, peptide_with, sheet, strained }

type FewBins = Int where 1 <= it <= 24

fn svg_of(model: [Residue], references: [Pair], bins: FewBins = 12) -> Text {
  to_svg(
    Survey(model, :pooled(references), Settings { shares: [50, 90], bins, smoothing: 30.0 }),
    "Title",
  )
}

test "each usable residue has one mark, which is red just when it's off the shading" (
  pairs: List<Pair>,
  references: List<Pair>,
  bins: FewBins,
) {
  seen = Picture(svg_of(chain_with([helix] + pairs + [helix]), references + [helix], bins))
  marks = seen.marks()
  expect marks.size == pairs.size
  for at in 0..pairs.size {
    expect marks.count(mark => mark.name == "A:ALA {at + 2}") == 1
  }

  for mark in marks { expect mark.is_red == (seen.shade_at(mark.spot) is none) }
}

test "by the axes and the legend, each place is shaded for the smallest share that holds it" (
  references: List<Pair>,
  places: List<Pair>,
  bins: FewBins,
) {
  settings = Settings { shares: [90, 20, 100, 55.5], bins, smoothing: 30.0 }
  result = Survey([], :pooled(references + [helix]), settings)
  seen = Picture(to_svg(result, "Title"))
  for pair in references + places {
    holding = result.panels[0].regions.filter(region => region.holds(result.panels[0].grid, pair))
    captions = seen.shade_at(seen.spot_of(pair)).map(fill => seen.captions_for("fill", fill))
    expect captions == holding
      .min_by(region => region.share)
      .map(region => { List.filled(1, regions.share_text(region.share)) })
  }
}

test "a residue's mark, its tooltip and its line as an outlier all give its own angles" (
  pairs: List<Pair>,
) {
  seen = Picture(svg_of(chain_with([helix] + pairs + [helix]), [helix]))
  (marks, outliers) = (seen.marks(), seen.list("Outliers"))
  for at, pair in pairs {
    mark = marks.first_where(mark => mark.name == "A:ALA {at + 2}") else panic("it has a mark")
    expect mark.spot == seen.spot_of(pair)
    expect mark.tooltip == "{mark.name}: φ {angles.text(pair.phi)}°, ψ {angles.text(pair.psi)}°"
    expect outliers.has(mark.tooltip) == mark.is_red
  }
}

test "each axis is labeled evenly from -180 to 180, with phi below the plot and psi beside it" {
  seen = Picture(svg_of([], [helix]))
  (across, up) = (seen.ticks_across(), seen.ticks_up())
  expect across.size == 7 and up.size == 7
  for step in 0..7 {
    (degrees, distance) = (F64(60 * step - 180), F64(120 * step))
    expect across[step] == picture.Tick { degrees, place: 84.0 + distance }
    expect up[step] == picture.Tick { degrees, place: 808.0 - distance }
  }

  [phi, psi] = ["φ (phi)", "ψ (psi)"].filter_map(name => {
    seen.tags.first_where(tag => tag.text == name)
  }) else panic("both axes are named")

  expect phi.number("y") > 808.0 and numbers_in(psi.get("transform"))[0] < 84.0
}

test "phi runs to the right and psi runs up" {
  seen = Picture(svg_of(chain_with([helix, Pair { phi: -9000, psi: 13501 }, helix]), [helix]))
  expect seen.marks()[0].spot == Spot { x: 264.0, y: 177.98 }
}

test "glycine and proline have their own shapes" {
  var model = samples.helix_of(5)
  model[1].name = "Gly"
  model[2].name = "P"
  seen = Picture(svg_of(model, [helix]))
  expect seen.marks().map(mark => mark.outline)
    == [Shape.triangle.outline, Shape.square.outline, Shape.circle.outline]
  expect seen.marks().map(mark => seen.captions_for("d", mark.outline)[0])
    == ["Glycine", "Proline", "Other residue"]
  expect seen.captions_for("class", "outlier") == ["Outlier (off the shading)"]
}

test "a name can't add markup to the picture" {
  var model = samples.helix_of(3)
  for edit residue in model { residue.name = "<script>&\u{1}" }
  svg = svg_of(model, [helix])
  expect svg.contains("&lt;script&gt;&amp;")
  expect not svg.contains("<script>") and not svg.contains("\u{1}")
}

test "every residue is plotted once or listed with a reason, and every outlier is named" (
  residues: List<(Pair, Damage)>,
) {
  model = damaged_chain(residues)
  seen = Picture(svg_of(model, [helix]))
  (marks, named, omitted) = (seen.marks(), seen.list("Outliers"), seen.list("Not plotted"))
  for residue in model {
    start = "{residue.label()}: "  // Lines are trimmed, so one with no reason won't match.
    drawn = marks.filter(mark => mark.name == residue.label())
    expect drawn.size + omitted.count(line => line.starts_with(start)) == 1
    expect named.count(line => line.starts_with(start)) == drawn.count(mark => mark.is_red)
  }

  // Each line has that residue's own reason.
  var lines = List<Text>()
  for at, residue in model {
    :unusable(reason) = backbone.measure(model, at) else continue
    lines.push("{residue.label()}: {reason.text()}")
  }

  expect omitted == lines
}

test "the legend says what each region really holds" {
  model = chain_with([helix, helix, sheet, sheet, helix])
  expect Picture(svg_of(model, [helix, helix, helix, sheet])).texts("legend")[1..6]
    == ["50%", "3 references, 1 residue", "90%", "4 references, 3 residues", "Residues"]
}

test "only outliers are named beside their marks" {
  model = chain_with([helix, helix, strained, helix])
  expect Picture(svg_of(model, [helix])).texts("labels") == ["A:ALA 3"]
}

test "each name beside a mark has a line from that residue's own mark" (pairs: List<Pair>) {
  seen = Picture(svg_of(chain_with([helix] + pairs + [helix]), [helix]))
  marks = seen.marks()
  for tags in seen.group("labels").chunks(2) {
    [leader, name] = tags else panic("each name has a line")
    [x, y, end_x, end_y] = numbers_in(leader.get("d")) else panic("a line has two ends")
    expect marks.any(mark => mark.is_red and mark.name == name.text and mark.spot == Spot { x, y })

    // The line ends at the name's edge, to within the rounding of their places.
    expect (name.number("x") - end_x).abs() <= sections.text_width(name.text) / 2.0 + 0.01
    expect (name.number("y") - 4.0 - end_y).abs() <= 6.51
  }
}

test "however long the lists are, each line has its own place on the page" {
  size = each(1, 2, 50, 301)
  var model = chain_with(List.filled(2 * size, strained))
  for edit residue in model[size..] { residue.atoms.ca = none }
  seen = Picture(svg_of(model, [helix]))
  (page, lines) = (seen.tags[0], seen.group("lists"))
  expect seen.list("Outliers").size + seen.list("Not plotted").size == model.size
  expect Set.of(lines.map(line => (line.get("x"), line.get("y")))).size == lines.size
  for line in lines {
    expect 0.0 < line.number("x") < page.number("width")
    expect 808.0 < line.number("y") < page.number("height")
  }
}

// Widths in Arial as shares of the font's size, as Chromium measures them. A Chinese character is
// square.
table Glyph    | text: Str | plain: F64 | bold: F64 {
  digit        | "0"       | 0.556      | 0.556
  narrow       | "t"       | 0.278      | 0.333
  small        | "n"       | 0.556      | 0.611
  small_wide   | "m"       | 0.833      | 0.889
  capital      | "O"       | 0.778      | 0.778
  capital_wide | "W"       | 0.944      | 0.944
  ampersand    | "&"       | 0.667      | 0.722
  at_sign      | "@"       | 1.015      | 0.975
  dash         | "—"       | 1.0        | 1.0
  cyrillic     | "Ж"       | 0.923      | 0.904
  chinese      | "蛋"      | 1.0        | 1.0
}

test "the title and the listed lines end on the page, whatever they're made of" (
  title_size: u8,
  name_size: u8,
) {
  glyph = each(Glyph.all)
  var model = samples.helix_of(1)
  model[0].name = glyph.text.repeat(name_size)
  result = Survey(model, :pooled([helix]), Settings { shares: [100], bins: 1, smoothing: 0.0 })
  width = Picture(to_svg(result, glyph.text.repeat(title_size))).tags[0].number("width")
  expect 84.0 + 22.0 * glyph.bold * F64(title_size) < width

  // The rest of the line, with the reason, is under 240 pixels long.
  expect 84.0 + 13.0 * glyph.plain * F64(name_size) + 240.0 < width
}

test "each warning is whole on its own line, below the plot and the legend" {
  // Each reference has a cell to itself, and many shares make the legend taller than the plot.
  references =
    List.filled_by(144, at => Pair { phi: at / 12 * 100 - 600, psi: at % 12 * 100 - 600 })
  shares: List<Share> = each([100], List.filled_by(30, at => Share.units(10_000 - at)))
  result = Survey([], :pooled(references), Settings { shares, bins: 360, smoothing: 0.0 })
  seen = Picture(to_svg(result, "Title"))
  (page, lines) = (seen.tags[0], seen.warnings())
  expect lines.size == 2
  expect lines.map(line => line.text) == result.panels[0].warnings.map(warning => warning.text())

  var above = 856.0  // The baseline of the name of the phi axis.
  for tag in seen.group("legend") {
    if tag.name == "text" { above = max(above, tag.number("y")) }
  }

  for line in lines {
    expect above + 13.0 < line.number("y") < page.number("height")
    expect line.number("x") + sections.text_width(line.text) < page.number("width")
    above = line.number("y")
  }
}

test "the page widens to fit a long note" (size: u8) {
  var footer = Section(Position { x: frame.left, y: 0.0 })
  footer.add_note("0".repeat(size))
  expect 84.0 + 13.0 * Glyph.digit.plain * F64(size) < page_width("Title", footer, usual_width)
}

fn class_survey(model: [Residue], references: [Reference], shares: [Share] = [50, 90]) -> Survey {
  Survey(model, :by_class(references), Settings { shares, bins: 6, smoothing: 30.0 })
}

fn one_for_each(chosen: [Class]) -> List<Reference> {
  chosen.map(class => Reference { class, pair: helix })
}

test "each class with references has a panel, two across and in order" (
  first: Class,
  others: List<Class>,
) {
  chosen = [first] + others
  seen = panels_in(to_svg(class_survey([], one_for_each(chosen)), "Title"))
  order = "general glycine ile-val pre-proline trans-proline cis-proline"
  expect seen.map(panel => panel.heading).join(" ")
    == order.words().filter(name => chosen.any(class => class.label == name)).join(" ")
  for at, panel in seen {
    expect panel.corner == Spot { x: 1100.0 * F64(at % 2), y: 36.0 + 850.0 * F64(at / 2) }
    expect panel.picture.ticks_across().size == 7 and panel.picture.ticks_up().size == 7
    expect panel.picture.tags.count(tag => tag.text is "φ (phi)" | "ψ (psi)") == 2
  }
}

test "each residue is drawn once in its class's panel, and is red just when it's off that shading" (
  residues: List<(Amino, Pair)>,
  omega: angles.Angle,
  first: Reference,
  others: List<Reference>,
) {
  result = class_survey(peptide_with(residues, omega), [first] + others)
  svg = to_svg(result, "Title")
  (page, seen) = (Picture(svg), panels_in(svg))
  var outliers = List<Text>(), omitted = List<Text>()
  for at, (_, pair) in residues {
    name = result.entries[at + 1].residue.label()
    class = result.entries[at + 1].class else panic("it has angles")
    panel = seen.first_where(each_panel => each_panel.heading == class.label) else {
      omitted.push("{name}: there are no {class.label} references")
      continue
    }

    mark = panel.picture.marks().first_where(mark => mark.name == name) else panic("it has a mark")
    expect mark.spot == panel.picture.spot_of(pair)
    expect mark.is_red == (panel.picture.shade_at(mark.spot) is none)
    if mark.is_red { outliers.push("{mark.tooltip} ({class.label})") }
  }

  expect seen.sum(panel => panel.picture.marks().size) + omitted.size == residues.size
  expect page.list("Outliers") == outliers

  // The chain's two ends are listed too.
  listed = page.list("Not plotted")
  expect listed[1..listed.size - 1] == omitted
}

test "each panel has its own counts, and labels its own outliers" {
  model =
    peptide_with([(:ala, helix), (:ala, helix), (:gly, helix), (:gly, strained), (:val, strained)])
  references = one_for_each([:general, :glycine, :glycine, :ile_val, :glycine])
  seen = panels_in(to_svg(class_survey(model, references), "Title")).map(panel => panel.picture)
  expect seen.map(panel => panel.group("legend")[3].text)
    == ["1 reference, 2 residues", "3 references, 1 residue", "1 reference, 0 residues"]
  expect seen.map(panel => panel.texts("labels").join("")) == ["", "A:GLY 5", "A:VAL 6"]
}

test "however large the legends are, each panel's text is clear of the others and on the page" {
  (share_count, smoothing) = each((1, 8.0), (30, 8.0), (1, 1.2345678901234567e-6))
  shares: List<Share> = List.filled_by(share_count, at => Share.units(10_000 - at))
  references = one_for_each(Class.all[..each(1, 2, 5)])
  settings = Settings { shares, bins: 2, smoothing }
  svg = to_svg(Survey(samples.helix_of(3), :by_class(references), settings), "Title")
  (page, seen) = (Picture(svg), panels_in(svg))
  header = Picture(svg.cut_text(`<g class="panel"`).0).tags
  for at, panel in seen {
    for tag in panel.picture.tags {
      if tag.name != "text" or tag.get("x") == "" { continue }
      right = panel.corner.x + tag.number("x") + sections.text_width(tag.text)
      y = panel.corner.y + tag.number("y")
      expect right < page.tags[0].number("width")
      expect header[header.size - 1].number("y") + 15.0
        < y
        < page.group("lists")[0].number("y") - 15.0
      for later in seen[at + 1..] {
        expect right < later.corner.x
          or y < later.corner.y + later.picture.tags[1].number("y") - 15.0
      }
    }
  }
}
