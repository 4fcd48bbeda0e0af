// Draws one panel: its shading, axes, marks, labels and legend.
import markup
import ./angles { Pair }
import ./backbone { Residue }
import ./classes
import ./frame { Position, pixels }
import ./labels
import ./panels { Panel }
import ./regions { Region }
import ./sections { Section, text_slack }
import ./survey { Survey }

const legend_left = frame.right + 28.0

// Glycine and proline have shapes of their own, since their angles are often unlike the others'.
pub table Shape | caption: Str    | outline: Str {
  triangle      | "Glycine"       | "M0-5L4.4 2.6H-4.4z"
  square        | "Proline"       | "M-3-3h6v6h-6z"
  circle        | "Other residue" | "M-3.2 0a3.2 3.2 0 1 0 6.4 0a3.2 3.2 0 1 0-6.4 0z"
}

fn shape_of(residue: Residue) -> Shape {
  match classes.kind_of(residue) {
    :glycine => :triangle
    :proline => :square
    :ile_val | :other => :circle
  }
}

// Regions are darker the smaller their share, and `rank` is 0 for the smallest.
fn shade(rank: Size, count: Size) -> Text {
  depth = F64(count - rank) / F64(count)
  mix = [(238.0, 104.0), (246.0, 165.0), (250.0, 208.0)].map(((pale, deep)) => {
    (pale + (deep - pale) * depth.pow(1.3)).round().to_int_clamped(0, 255).hex(2)
  })

  "#" + mix.join("")
}

// Traces the very cells that residues are judged by, in units of one cell. A smoothed contour would
// look neater, but it could put a mark on the wrong side of the line.
fn region_path(panel: Panel, region: Region) -> Text {
  var path = ""
  for row in 0..panel.grid.bins {
    for run in region.runs(panel.grid, row) {
      path.add("M{run.start} {panel.grid.bins - 1 - row}H{run.end}v1H{run.start}z")
    }
  }

  path
}

fn shading(panel: Panel) -> Html {
  var paths = List<Html>()
  for rank, region in reverse panel.regions {
    fill = shade(rank, panel.regions.size)
    paths.push("<path class='region' fill='{fill}' d='{region_path(panel, region)}'/>\n")
  }

  bins = panel.grid.bins
  """
    <svg x="{frame.left}" y="{frame.top}" width="{frame.side}" height="{frame.side}" viewBox="0 0 {bins} {bins}">
    {paths}</svg>
    """
}

pub fn describe(residue: Residue, pair: Pair) -> Text {
  "{residue.label()}: φ {angles.text(pair.phi)}°, ψ {angles.text(pair.psi)}°"
}

fn symbol(shape: Shape, at: Position, is_outlier: Bool, tooltip: Html = "") -> Html {
  (class, scale) = if is_outlier { ("outlier", 1.4) } else { ("inside", 1.0) }
  transform = "translate({pixels(at.x)} {pixels(at.y)}) scale({scale})"
  "<path class='{class}' transform='{transform}' d='{shape.outline}'>{tooltip}</path>\n"
}

// A residue that's plotted in the panel.
data Mark { residue: read Residue, pair: Pair, is_outlier: Bool }

// These are in the model's order.
fn marks_in(survey: Survey, panel: Panel) -> List<Mark> {
  var marks = List<Mark>()
  for entry in survey.entries {
    if entry.class == panel.class and entry.verdict is :inside(pair, _) | :outlier(pair) {
      marks.push(Mark { residue: entry.residue, pair, is_outlier: entry.verdict is :outlier(_) })
    }
  }

  marks
}

fn draw_mark(mark: Mark) -> Html {
  tooltip: Html = "<title>{describe(mark.residue, mark.pair)}</title>"
  symbol(shape_of(mark.residue), frame.position_of(mark.pair), mark.is_outlier, tooltip)
}

// No two elements may share an id, so a class's panel puts its name first.
fn part_id(panel: Panel, name: Str) -> Text {
  if panel.class is some(class) { "{class.label}-{name}" } else { name }
}

// Outliers come last, so that no other mark hides them.
fn draw_marks(marks: [Mark], panel: Panel) -> Html {
  var inside = List<Html>(), outliers = List<Html>()
  for mark in marks {
    if mark.is_outlier { outliers.push(draw_mark(mark)) } else { inside.push(draw_mark(mark)) }
  }

  "<g id='{part_id(panel, "marks")}'>\n{inside}{outliers}</g>"
}

fn label(name: Str, mark_at: Position, placement: labels.Placement) -> Html {
  (center, anchor) = (placement.center, placement.anchor)
  line = "M{pixels(mark_at.x)} {pixels(mark_at.y)}L{pixels(anchor.x)} {pixels(anchor.y)}"
  """
    <path class='leader' d='{line}'/>
    <text class='label' x='{pixels(center.x)}' y='{pixels(center.y + 4.0)}'>{name}</text>

    """
}

// Names each outlier beside its mark, where there's room. The list below the plot names them all.
fn outlier_labels(marks: [Mark], panel: Panel) -> Html {
  var space = labels.Space(marks.map(mark => frame.position_of(mark.pair)))
  var placed = List<Html>()
  for mark in marks {
    if not mark.is_outlier { continue }
    (name, at) = (mark.residue.label(), frame.position_of(mark.pair))
    placement = space.place(at, sections.text_width(name)) else continue
    placed.push(label(name, at, placement))
  }

  "<g id='{part_id(panel, "labels")}'>\n{placed}</g>"
}

fn region_note(marks: [Mark], panel: Panel, region: Region) -> Text {
  residues = marks.count(mark => not mark.is_outlier and region.holds(panel.grid, mark.pair))
  "{region.held.with_noun("reference", "references")}, {residues.with_noun("residue", "residues")}"
}

fn legend(marks: [Mark], panel: Panel) -> Section {
  var key = Section(Position { x: legend_left, y: frame.top - 8.0 })
  key.add_heading("Share of references")
  for rank, region in panel.regions {
    fill = shade(rank, panel.regions.size)
    key.add_item(regions.share_text(region.share), at => {
      "<rect x='{at.x - 8.0}' y='{at.y - 7.0}' width='16' height='14' fill='{fill}'/>"
    })

    key.add_note(region_note(marks, panel, region))
  }

  key.add_heading("Residues")
  for shape in Shape.all {
    key.add_item(shape.caption, at => symbol(shape, at, is_outlier: false))
  }

  key.add_item("Outlier (off the shading)", at => symbol(:circle, at, is_outlier: true))

  key.add_heading("Density")
  key.add_note(panel.reference_count.with_noun("reference", "references"))
  key.add_note("{panel.grid.bins} × {panel.grid.bins} cells")
  key.add_note("{panel.smoothing}° smoothing")
  key.add_note("Opposite edges are joined")
  key
}

// One panel or several, with the room that they need from the top left corner.
pub data Drawing { parts: Html, width: F64, bottom: F64 }

pub fn draw(survey: Survey, panel: Panel) -> Drawing {
  marks = marks_in(survey, panel)
  key = legend(marks, panel)
  parts: Html = """
    {shading(panel)}
    {frame.axes(part_id(panel, "frame"))}
    {outlier_labels(marks, panel)}
    {draw_marks(marks, panel)}
    <g id="{part_id(panel, "legend")}">
    {key.parts}</g>
    """
  width = (legend_left + text_slack * key.widest).ceil()
  Drawing { parts, width, bottom: max(frame.bottom + 72.0, key.bottom) }
}
