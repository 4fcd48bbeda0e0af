// Where the square plot sits in its panel, and its axes. Lengths are in pixels.
import markup
import ./angles { Pair }

pub const left = 84.0
pub const top = 88.0
pub const side = 720.0
pub const right = left + side
pub const bottom = top + side

pub data Position { x: F64, y: F64 }

fn x_of(phi_degrees: F64) -> F64 { left + (phi_degrees + 180.0) * side / 360.0 }

fn y_of(psi_degrees: F64) -> F64 { bottom - (psi_degrees + 180.0) * side / 360.0 }

pub fn position_of(pair: Pair) -> Position {
  Position { x: x_of(angles.to_degrees(pair.phi)), y: y_of(angles.to_degrees(pair.psi)) }
}

// A hundredth of a degree is 0.02 pixels, so two decimals place a mark exactly.
pub fn pixels(length: F64) -> Text { length.to_fixed(2).without_trailing_zeros() }

pub fn axes(id: Str) -> Html {
  var ticks = List<Html>()
  for degrees in -180..=180 by 60 {
    (x, y) = (x_of(F64(degrees)), y_of(F64(degrees)))
    label = "{degrees}°".replace("-", "−")
    ticks.push("""
      <path class="rule" d="M{x} {top}V{bottom}M{left} {y}H{right}"/>
      <path class="axis" d="M{x} {bottom}v6M{left} {y}h-6"/>
      <text x="{x}" y="{bottom + 22.0}" text-anchor="middle">{label}</text>
      <text x="{left - 10.0}" y="{y + 4.0}" text-anchor="end">{label}</text>

      """)
  }

  (middle_x, middle_y) = (x_of(0.0), y_of(0.0))
  """
    {ticks}<path class="rule" d="M{middle_x} {top}V{bottom}M{left} {middle_y}H{right}"/>
    <rect id="{id}" class="axis" x="{left}" y="{top}" width="{side}" height="{side}"/>
    <text class="heading" x="{middle_x}" y="{bottom + 48.0}" text-anchor="middle">φ (phi)</text>
    <text class="heading" transform="translate({left - 54.0} {middle_y}) rotate(-90)" text-anchor="middle">ψ (psi)</text>
    """
}

expect position_of(Pair { phi: -18000, psi: -18000 }) == Position { x: left, y: bottom }
expect position_of(Pair { phi: 0, psi: 9000 }) == Position { x: left + 360.0, y: top + 180.0 }
