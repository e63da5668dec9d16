// The few SVG elements that the pictures are made of. One unit is a millimeter.
import markup
import ./geometry { Point, Rect }
import ./sketch { Frame, Stroke, Vec }

// Without the style, a browser adds its own margins, and prints the sheet across two pages.
pub fn document(width: Int, height: Int, title: Str, body: Html) -> Text {
  content: Html = "<title>{title}</title>\n{body}"

  // An Html can't hold an SVG's style, so this wrapper is plain text. Only numbers go into it raw.
  """
    <svg xmlns="http://www.w3.org/2000/svg" width="{width}mm" height="{height}mm" viewBox="0 0 {width} {height}" fill="none" stroke-linecap="round" stroke-linejoin="round">
    <style>@page \{ margin: 0 }</style>
    {content.xml()}</svg>

    """
}

pub fn stroke_of(points: [Point]) -> Stroke { points.map(point => Vec.of(point)) }

pub fn closed(points: [Point]) -> Stroke { stroke_of(points + [points[0]]) }

pub fn around(area: Rect) -> Stroke { closed(area.corners()) }

pub fn path_data(strokes: [Stroke]) -> Text {
  strokes
    .map(stroke => "M" + stroke.map(at => "{at.x.to_fixed(2)},{at.y.to_fixed(2)}").join(" "))
    .join(" ")
}

pub fn fill(shapes: [Stroke], color: Str, opacity: F64 = 1) -> Html {
  "<path d='{path_data(shapes)}' fill='{color}' opacity='{opacity.to_fixed(2)}'/>\n"
}

// `dashes` gives the lengths of the dashes and the gaps in turn.
pub fn line(
  strokes: [Stroke],
  color: Str,
  width: F64,
  opacity: F64 = 1,
  dashes: Str = "none",
) -> Html {
  """
    <path d='{path_data(strokes)}' stroke='{color}' stroke-width='{width.to_fixed(2)}' stroke-dasharray='{dashes}' opacity='{opacity.to_fixed(2)}'/>

    """
}

pub fn group(id: Str, parts: [Html]) -> Html { "<g id='{id}'>\n{parts}</g>\n" }

pub fn placed(frame: Frame, body: Html) -> Html {
  matrix = [frame.x_axis, frame.y_axis, frame.origin]
    .map(column => "{column.x.to_fixed(4)} {column.y.to_fixed(4)}")
    .join(" ")
  "<g transform='matrix({matrix})'>\n{body}</g>\n"
}

// Shows only what's inside the shapes. One shape inside another makes a hole.
pub fn clipped(id: Literal, shapes: [Stroke], body: Html) -> Html {
  """
    <clipPath id='{id}'><path d='{path_data(shapes)}' clip-rule='evenodd'/></clipPath>
    <g clip-path='url(#{id})'>{body}</g>

    """
}

// Draws another copy of a group.
pub fn reuse(id: Literal) -> Html { "<use href='#{id}'/>\n" }
