// Reads a picture back from its SVG text, as a viewer would see it. Nothing here comes from the
// code that draws it: places are found by the axis labels, and shares by the legend's colors.
import ./angles { Pair }

// `text` is what follows the opening tag, and `group` is the id of the enclosing <g>, if any.
pub data Tag { name: Text, attributes: Map<Text, Text>, text: Text, group: Text }

pub fn Tag.get(self, attribute: Str) -> Text { @attributes.get(attribute) else "" }

pub fn Tag.number(self, attribute: Str) -> F64 { number(@get(attribute)) }

fn number(text: Str) -> F64 { text.to_float() else panic("{text} isn't a number") }

// Returns the numbers in a path or a transform, whose parts are separated by letters or spaces.
pub fn numbers_in(text: Str) -> List<F64> {
  separators = ascii_set_where(c => not (c is '0'..='9' | '.' | '-'))
  text.split_in(separators).filter(part => part != "").map(number)
}

fn tags_in(svg: Str) -> List<Tag> {
  var tags = List<Tag>(), group = ""
  for piece in svg.split('<') {
    if piece.starts_with("/g>") { group = "" }
    (opening, some(text)) = piece.cut('>') else continue
    if opening.starts_with("/") { continue }

    (name, rest) = opening.cut(' ')
    parts = (rest else "").split_in(ascii_set(`'"`)).map(part => "{part}")
    var attributes = Map<Text, Text>()
    for at in 1..parts.size by 2 {
      attributes[parts[at - 1].trim_chars(ascii_set(" ="))] = parts[at]
    }

    if name == "g" { group = attributes.get("id") else "" }
    tags.push(Tag { name, attributes, text: text.trim(), group })
  }

  tags
}

pub data Spot { x: F64, y: F64 }

// `name` is the part of the tooltip before the angles.
pub data Mark { name: Text, tooltip: Text, spot: Spot, outline: Text, is_red: Bool }

pub data Picture { tags: List<Tag> }

pub fn Picture.new(svg: Str) -> Picture { Picture { tags: tags_in(svg) } }

pub fn Picture.group(self, id: Str) -> List<Tag> {
  @tags.filter(tag => tag.group == id and tag.name != "g")
}

pub fn Picture.texts(self, group_id: Str) -> List<Text> {
  @group(group_id).filter(tag => tag.name == "text").map(tag => tag.text)
}

pub fn Picture.marks(self) -> List<Mark> {
  @group("marks").chunks(2).map(tags => {
    [path, title] = tags else panic("each mark has a tooltip")
    [x, y, _] = numbers_in(path.get("transform")) else panic("a mark is moved and scaled")
    Mark {
      name: title.text.cut_text(": ").0,
      tooltip: title.text,
      spot: Spot { x, y },
      outline: path.get("d"),
      is_red: path.get("class") == "outlier",
    }
  })
}

// Returns the lines below one of the headings under the plot.
pub fn Picture.list(self, heading: Str) -> List<Text> {
  var lines = List<Text>(), is_wanted = false
  for tag in @group("lists") {
    if tag.get("class") == "heading" {
      is_wanted = tag.text.starts_with(heading)
    } else if is_wanted {
      lines.push(tag.text)
    }
  }

  lines
}

// Returns the lines between the plot and the lists.
pub fn Picture.warnings(self) -> List<Tag> {
  @group("lists").filter(tag => tag.get("class") == "note")
}

// A labeled angle on an axis, and its distance in pixels from the picture's left or top.
pub data Tick { degrees: F64, place: F64 }

fn Picture.axis_labels(self, anchor: Str) -> List<(F64, Tag)> {
  @group("").filter_map(tag => {
    if tag.name != "text" or tag.get("text-anchor") != anchor { return none }
    (number((try tag.text.strip_suffix("°")).replace("−", "-")), tag)
  })
}

pub fn Picture.ticks_across(self) -> List<Tick> {
  @axis_labels("middle").map(((degrees, tag)) => Tick { degrees, place: tag.number("x") })
}

// A line of text has its middle 4 pixels above its baseline.
pub fn Picture.ticks_up(self) -> List<Tick> {
  @axis_labels("end").map(((degrees, tag)) => Tick { degrees, place: tag.number("y") - 4.0 })
}

fn place_on(ticks: [Tick], hundredths: Int) -> F64 {
  [first, .., last] = ticks else panic("an axis has labels")
  fraction = (F64(hundredths) / 100.0 - first.degrees) / (last.degrees - first.degrees)
  ((first.place + fraction * (last.place - first.place)) * 100.0).round() / 100.0
}

// Returns where the axis labels say that a pair is, to a hundredth of a pixel.
pub fn Picture.spot_of(self, pair: Pair) -> Spot {
  Spot { x: place_on(@ticks_across(), pair.phi), y: place_on(@ticks_up(), pair.psi) }
}

// Returns the color of the last region that's painted over a spot. A spot on a cell's left or lower
// side is in that cell.
pub fn Picture.shade_at(self, spot: Spot) -> Text? {
  view = @tags.last_where(tag => tag.name == "svg") else panic("a picture is an <svg>")
  [left, top, columns, rows] = numbers_in(view.get("viewBox")) else panic("a box has four numbers")
  across =
    left + ((spot.x - view.number("x")) * 100.0).round() * columns / (view.number("width") * 100.0)
  down =
    top + ((spot.y - view.number("y")) * 100.0).round() * rows / (view.number("height") * 100.0)
  region = try @tags.last_where(tag => {
    tag.get("class") == "region" and numbers_in(tag.get("d")).chunks(5).any(box => {
      [x, y, right, height, _] = box else panic("a box is a corner and three sides")
      x <= across < right and y < down <= y + height
    })
  })

  region.get("fill")
}

// Returns the captions of the legend's icons that have this value for an attribute.
pub fn Picture.captions_for(self, attribute: Str, value: Str) -> List<Text> {
  legend = @group("legend")
  var captions = List<Text>()
  for at, tag in legend {
    if tag.get(attribute) == value { captions.push(legend[at + 1].text) }
  }

  captions
}

// Places in `picture` are measured from `corner`.
pub data ClassPanel { heading: Text, corner: Spot, picture: Picture }

// Reads each class's panel as if it were the only plot.
pub fn panels_in(svg: Str) -> List<ClassPanel> {
  pieces = svg.cut_text(`<g id="lists">`).0.split_text(`<g class="panel"`).map(piece => "<g{piece}")
  pieces[1..].map(piece => {
    [group, heading, ..] = tags_in(piece) else panic("a panel starts with its heading")
    [x, y] = numbers_in(group.get("transform")) else panic("a panel is only moved")
    picture = Picture(piece.replace("{heading.text}-", ""))
    ClassPanel { heading: heading.text, corner: Spot { x, y }, picture }
  })
}
