// The chart's colors, and the few shapes that it's made of.
import markup

pub table Color | code: Str {
  paper         | "#fffdf8"
  ink           | "#2b2620"
  muted         | "#756d61"
  grid          | "#e9e3d7"
  dust          | "#f0cf94"
  limited       | "#d5d9e0"
  robot         | "#14866d"
  rain          | "#2470d6"
  wet           | "#c5dcf8"
  unknown       | "#8a4fc4"
  weak          | "#d9660b"
  failed        | "#c81e3a"
  hand_wash     | "#c2268f"
  storm         | "#8a5a22"
  stormy        | "#e8dccb"
  fault         | "#47505c"
  faulty        | "#f7dede"
}

pub table Font | size: Int | weight: Int {
  title        | 28        | 700
  heading      | 17        | 700
  strong       | 14        | 700
  body         | 14        | 400
  small        | 12        | 400
}

pub type Anchor = start | middle | end

pub data Spot { x: F64, y: F64 }

pub fn Spot.new(x: F64, y: F64) -> Spot { Spot { x, y } }

pub fn Spot.plus(self, right: F64, down: F64) -> Spot { Spot(@x + right, @y + down) }

fn Spot.pair(self) -> Text { "{tenths(@x)},{tenths(@y)}" }

fn tenths(pixels: F64) -> F64 { (pixels * 10.0).round() / 10.0 }

// A part of the page, which is drawn from its own top edge.
pub data Block { height: F64, shapes: List<Html> }

pub const page_width = 1200.0
pub const left_edge = 40.0
pub const right_edge = 1160.0

// Stacks the blocks into an SVG file.
pub fn page(title: Str, blocks: [Block]) -> Text {
  var groups = List<Html>(), top = 0.0
  for block in blocks {
    groups.push("<g transform='translate(0 {top})'>{block.shapes}</g>\n")
    top += block.height.ceil()
  }

  document: Html = """
    <svg xmlns="http://www.w3.org/2000/svg" width="{page_width}" height="{top}"
      viewBox="0 0 {page_width} {top}" font-family="Helvetica, Arial, sans-serif">
    <title>{title}</title>
    {rect(Spot(0.0, 0.0), page_width, top, :paper)}
    {groups}</svg>

    """
  document.xml()
}

pub fn text(
  at: Spot,
  words: Str,
  font: Font,
  color: Color = :ink,
  anchor: Anchor = :start,
) -> Html {
  """
    <text x="{tenths(at.x)}" y="{tenths(at.y)}" font-size="{font.size}" font-weight="{font.weight}"
      fill="{color.code}" text-anchor="{anchor}">{words}</text>
    """
}

pub fn rect(corner: Spot, width: F64, height: F64, color: Color) -> Html {
  """
    <rect x="{tenths(corner.x)}" y="{tenths(corner.y)}"
      width="{tenths(width)}" height="{tenths(height)}" fill="{color.code}"></rect>
    """
}

pub fn line(from: Spot, to: Spot, color: Color, width: F64 = 1.0, is_dashed: Bool = false) -> Html {
  dashes = if is_dashed { "3 3" } else { "none" }
  """
    <path d="M{from.pair()} L{to.pair()}"
      stroke="{color.code}" stroke-width="{width}" stroke-dasharray="{dashes}"></path>
    """
}

pub fn polygon(corners: [Spot], color: Color) -> Html {
  points = corners.map(corner => corner.pair()).join(" ")
  "<polygon points=\"{points}\" fill=\"{color.code}\"></polygon>"
}

pub fn dots(centers: [Spot], diameter: F64, color: Color) -> Html {
  moves = centers.map(center => "M{center.pair()}h0").join("")
  """
    <path d="{moves}" stroke="{color.code}" stroke-width="{diameter}" stroke-linecap="round"></path>
    """
}

pub fn with_tooltip(words: Str, shapes: List<Html>) -> Html {
  "<g><title>{words}</title>{shapes}</g>"
}
