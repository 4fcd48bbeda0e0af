// Lays out a survey as an SVG page: a header, the panels and a footer.
import markup
import ./frame { Position }
import ./panel_view { Drawing }
import ./panels { Panel, panel_for }
import ./sections { Section, text_slack }
import ./survey { Entry, Survey }
import ./totals

const style: Html = embed "style.html"
const usual_width = 1100.0
const panels_across = 2
const margin = 24.0
const summary_baseline = 66.0
const heading_baseline = frame.top - 14.0
const heading_gap = 44.0  // From the line above a panel's heading to its own baseline.

// The pooled panel has no heading, and no neighbor for its legend to keep clear of.
fn draw_alone(survey: Survey, panel: Panel) -> Drawing {
  Drawing { ..panel_view.draw(survey, panel), width: usual_width }
}

// Puts the classes' panels two across, below the line at `top`.
fn draw_classes(survey: Survey, top: F64) -> Drawing {
  drawn = survey.panels.map(panel => panel_view.draw(survey, panel))
  var column_width = usual_width, row_height = 0.0
  for drawing in drawn {
    column_width = max(column_width, drawing.width)
    row_height = max(row_height, heading_gap + drawing.bottom - heading_baseline)
  }

  var placed = List<Html>()
  for at, panel in survey.panels {
    class = panel.class else panic("the survey is by class")
    x = F64(at % panels_across) * column_width
    y = top + F64(at / panels_across) * row_height + heading_gap - heading_baseline
    placed.push("""
      <g class="panel" transform="translate({x} {y})">
      <text class="heading" x="{frame.left}" y="{heading_baseline}">{class.label}</text>
      {drawn[at].parts}
      </g>

      """)
  }

  Drawing {
    parts: Html.join(placed),
    width: F64(min(drawn.size, panels_across)) * column_width,
    bottom: top + F64(drawn.size.ceil_div(panels_across)) * row_height,
  }
}

fn outlier_line(entry: Entry) -> Text? {
  :outlier(pair) = entry.verdict else return none
  class_note = if entry.class is some(class) { " ({class.label})" } else { "" }
  panel_view.describe(entry.residue, pair) + class_note
}

fn not_plotted_line(entry: Entry) -> Text? {
  reason = try entry.verdict.reason_text()
  "{entry.residue.label()}: {reason}"
}

// The warnings, and then the lists of residues.
fn draw_footer(survey: Survey, above: Drawing) -> Section {
  var footer = Section(Position { x: frame.left, y: above.bottom })
  for line in survey.warning_lines() { footer.add_note(line) }
  width = above.width - frame.left - margin
  footer.add_list("Outliers", survey.entries.filter_map(outlier_line), width)
  footer.add_list("Not plotted", survey.entries.filter_map(not_plotted_line), width)
  footer
}

// The page grows to fit a long title or line. The title's font is 22 pixels and not 13.
fn page_width(title: Str, footer: Section, panels_width: F64) -> F64 {
  widest = max(sections.text_width(title) * 22.0 / 13.0, footer.widest)
  max(panels_width, (frame.left + text_slack * widest + margin).ceil())
}

pub fn to_svg(survey: Survey, title: Str) -> Text {
  var header = Section(Position { x: frame.left, y: summary_baseline })
  for line in totals.lines(survey) { header.add_note(line) }
  body = match panel_for(survey.panels, class: none) {
    some(pooled) => draw_alone(survey, pooled)
    none => draw_classes(survey, top: header.bottom)
  }

  footer = draw_footer(survey, above: body)
  (width, height) = (page_width(title, footer, body.width), footer.bottom + margin)
  picture: Html = """
    <svg xmlns="http://www.w3.org/2000/svg" width="{width}" height="{height}" viewBox="0 0 {width} {height}">
    <title>{title}</title>
    {style}<rect width="100%" height="100%" fill="#fff"/>
    <text class="title" x="{frame.left}" y="42">{title}</text>
    <text class="note" x="{frame.left}" y="{summary_baseline}">{survey.summary()}</text>
    {header.parts}{body.parts}
    <g id="lists">
    {footer.parts}</g>
    </svg>

    """
  picture.xml()
}
