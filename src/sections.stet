// Stacks lines of text down the page, for the legend and the lists.
import markup
import ./frame { Position, pixels }

const line_height = 20.0
const column_gap = 16.0
pub const text_slack = 1.1  // Text may be bold, or wider than its estimate.

// An SVG file can't measure its text, so this estimates the width in the 13-pixel font.
pub fn text_width(text: Str) -> F64 {
  var width = 0.0
  for char in text.chars {
    width += match char {
      ' ' | ':' | ',' | '.' | 'i' | 'l' | 't' | 'I' => 4.0
      'M' | 'W' | 'm' | '@' | '%' | '\u{400}'..='\u{10ffff}' => 13.0
      'A'..='Z' | 'w' | '&' => 10.0
      else => 7.5
    }
  }

  width
}

// `bottom` is the baseline of the last line, and `widest` is the width of the longest note or
// listed line.
pub type Section {
  left: F64,
  pub readonly bottom: F64,
  pub readonly widest: F64 = 0.0,
  pub readonly parts: List<Html> = [],
}

pub fn Section.new(corner: Position) -> Section { Section { left: corner.x, bottom: corner.y } }

pub fn Section.add_heading(edit self, text: Str) {
  @bottom += if @parts.is_empty() { line_height } else { 2.0 * line_height }
  @parts.push("<text class='heading' x='{@left}' y='{@bottom}'>{text}</text>\n")
}

// `icon` draws a small picture around the center that it's given.
pub fn Section.add_item(edit self, text: Str, icon: fn(Position) -> Html) {
  @bottom += line_height + 4.0
  @parts.push(icon(Position { x: @left + 8.0, y: @bottom - 4.5 }))
  @parts.push("<text x='{@left + 24.0}' y='{@bottom}'>{text}</text>\n")
}

pub fn Section.add_note(edit self, text: Str) {
  @bottom += line_height - 2.0
  @widest = max(@widest, text_width(text))
  @parts.push("<text class='note' x='{@left}' y='{@bottom}'>{text}</text>\n")
}

// Lists every line, down as many columns as fit in `width`.
pub fn Section.add_list(edit self, heading: Str, lines: [Text], width: F64) {
  @add_heading("{heading} ({lines.size.with_commas()})")
  widest = lines.map(text_width).max_by(each => each) else return
  @widest = max(@widest, widest)
  columns = max(((width + column_gap) / (widest + column_gap)).floor().to_int_clamped(), 1)
  rows = lines.size.ceil_div(columns)
  for at, line in lines {
    x = @left + F64(at / rows) * (width + column_gap) / F64(columns)
    y = @bottom + F64(at % rows + 1) * line_height
    @parts.push("<text x='{pixels(x)}' y='{y}'>{line}</text>\n")
  }

  @bottom += F64(rows) * line_height
}

test "a list runs down its columns, and a wide one has a single column" {
  var section = Section(Position { x: 0.0, y: 0.0 })
  section.add_list("Short", ["aaaa", "b", "c"], 100.0)
  section.add_list("Wide", ["d".repeat(20), "e"], 100.0)
  section.add_list("Empty", [], 100.0)
  expect Html.join(section.parts).text() == """
    <text class='heading' x='0' y='20'>Short (3)</text>
    <text x='0' y='40'>aaaa</text>
    <text x='0' y='60'>b</text>
    <text x='58' y='40'>c</text>
    <text class='heading' x='0' y='100'>Wide (2)</text>
    <text x='0' y='120'>dddddddddddddddddddd</text>
    <text x='0' y='140'>e</text>
    <text class='heading' x='0' y='180'>Empty (0)</text>

    """
}
