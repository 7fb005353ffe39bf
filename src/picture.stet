// Draws the flat sheet and the folded paper side by side, as SVG.
import markup
import ./analysis { Analysis }
import ./cells { Cell }
import ./folding { Folded }
import ./grid { Point, in_squares }
import ./overhead
import ./pattern { Direction, Sheet }
import ./shape { Shape }
import ./silhouette { Silhouette }
import ./wording

// These are in pixels. Each drawing is scaled to fit a square panel.
const panel_side = 480.0
const panel_top = 64.0
const sheet_panel_left = 40.0
const folded_panel_left = 580.0
const smallest_ruled_square = 8.0
const thinnest_line = 0.3
const thickest_line = 2.5
const longest_dash = 6.0
const digit_width = 7
const digit_height = 10

// Of n creases that are spread evenly, about √n lie side by side. They share this many pixels.
const shared_width = 60.0

// Two such dashes and the gap between them fill a piece.
const dash_per_length = 0.4

const front_color = "#f3dfae"
const back_color = "#6fa596"
const edge_color = "#4a3b1c"
const blame_color = "#dcc6f2"

// Maps a box on the grid to the middle of a panel. `scale` is the pixels in half a square.
data View { origin: Point, left: F64, top: F64, scale: F64 }

fn View.fitting(origin: Point, width: Int, height: Int, panel_left: F64) -> View {
  scale = panel_side / F64(max(width, height))
  left = panel_left + (panel_side - F64(width) * scale) / 2.0
  top = panel_top + (panel_side - F64(height) * scale) / 2.0
  View { origin, left, top, scale }
}

fn View.across(self, point: Point) -> F64 { @left + F64(point.x - @origin.x) * @scale }
fn View.down(self, point: Point) -> F64 { @top + F64(point.y - @origin.y) * @scale }
fn View.x(self, point: Point) -> Text { pixels(@across(point)) }
fn View.y(self, point: Point) -> Text { pixels(@down(point)) }

fn View.nearest_pixel(self, point: Point) -> Point {
  Point {
    x: @across(point).round().to_int() else panic("it's in the panel"),
    y: @down(point).round().to_int() else panic("it's in the panel"),
  }
}

fn View.points(self, points: [Point]) -> Text {
  points.map(point => "{@x(point)},{@y(point)}").join(" ")
}

// Measures a line between its ends as they're written, which is to a hundredth of a pixel.
fn View.drawn_length(self, from: Point, to: Point) -> F64 {
  across = as_written(@across(to)) - as_written(@across(from))
  down = as_written(@down(to)) - as_written(@down(from))
  (across * across + down * down).sqrt()
}

fn as_written(length: F64) -> F64 { pixels(length).to_float() else panic("it's a number") }

fn pixels(length: F64) -> Text { length.to_fixed(2).without_trailing_zeros() }

table color_of(direction: Direction?) -> Str {
  some(:mountain) => "#c62f3e"
  some(:valley)   => "#1f66c1"
  none            => "#8a8a8a"
}

pub fn svg(analysis: Analysis) -> Text {
  folded_panel: Html = if analysis.folded is some(folded) {
    draw_folded(analysis, folded)
  } else {
    "<text x='820' y='304' text-anchor='middle'>{wording.no_folded_position}</text>"
  }

  page: Html = """
    <svg xmlns="http://www.w3.org/2000/svg" viewBox="0 0 1100 670" width="1100" height="670"
    font-family="sans-serif" font-size="14" fill="#222" stroke-linejoin="round">
    <rect width="1100" height="670" fill="#fff"/>
    {draw_sheet(analysis)}
    {folded_panel}
    {draw_legend()}{draw_layers_legend(analysis)}
    <text x="40" y="622" font-weight="bold">{wording.on_local_tests(analysis)}</text>
    <text x="40" y="646">{wording.on_layers(analysis, " ")}</text>
    </svg>

    """
  page.xml()
}

fn draw_sheet(analysis: Analysis) -> Html {
  mesh = analysis.mesh
  sheet = mesh.sheet
  view = View.fitting(Point { x: 0, y: 0 }, sheet.width, sheet.height, sheet_panel_left)
  dashed = List.filled_by(mesh.creases.size, id => dashed_length(analysis, view, id))
  creases = draw_creases(analysis, view, dashed)
  size = "{in_squares(sheet.width)} by {in_squares(sheet.height)}"
  """
    <text x="280" y="40" text-anchor="middle" font-size="18">Sheet, {size}</text>
    <polygon points="{view.points(sheet.corners())}" fill="#fffbf0"/>{draw_blame(analysis, view)}
    <g stroke="#e6dfcc">{draw_grid(sheet, view)}</g>
    <polygon points="{view.points(sheet.corners())}" fill="none" stroke="#222" stroke-width="1.5"/>
    <g stroke-width="{pixels(line_width(dashed))}">{creases}</g>{draw_numbers(analysis, view)}
    {draw_marks(analysis, view, vertex => mesh.vertices[vertex].at)}
    """
}

fn draw_grid(sheet: Sheet, view: View) -> List<Html> {
  if 2.0 * view.scale < smallest_ruled_square { return [] }

  var rules = List<Html>()
  for x in 2..sheet.width by 2 {
    rules.push(draw_line(view, Point { x, y: 0 }, Point { x, y: sheet.height }))
  }

  for y in 2..sheet.height by 2 {
    rules.push(draw_line(view, Point { x: 0, y }, Point { x: sheet.width, y }))
  }

  rules
}

fn draw_creases(analysis: Analysis, view: View, dashed_lengths: [F64?]) -> List<Html> {
  mesh = analysis.mesh
  var creases = List<Html>()
  for id, crease in mesh.creases {
    ends = view.points([mesh.vertices[crease.from].at, mesh.vertices[crease.to].at])
    creases.push(draw_crease(ends, analysis.directions[id], dashed_lengths[id].map(dash_for)))
  }

  creases
}

// Just the pieces that were filled in are dashed, so this is none for any other.
fn dashed_length(analysis: Analysis, view: View, id: Size) -> F64? {
  mesh = analysis.mesh
  crease = mesh.creases[id]
  if crease.given is not none or analysis.directions[id] is none { return none }
  view.drawn_length(mesh.vertices[crease.from].at, mesh.vertices[crease.to].at)
}

// A short piece is two dashes and a gap.
fn dash_for(length: F64) -> F64 { min(dash_per_length * length, longest_dash) }

// Lines get thinner as a design gets busier, so that they don't run together. Nor may the creases
// at a short piece's ends cover its gap, unless even the thinnest would.
fn line_width(dashed_lengths: [F64?]) -> F64 {
  crease_count = dashed_lengths.size
  var width = shared_width / F64(crease_count + 1).sqrt()
  for dashed in dashed_lengths {
    if dashed is some(length) and length > thinnest_line { width = min(width, length / 2.0) }
  }

  width.clamp(thinnest_line, thickest_line)
}

fn draw_blame(analysis: Analysis, view: View) -> Html {
  (some(:collision(group)), some(folded)) = (analysis.layers, analysis.folded) else return ""
  shapes = group.map(face => draw_polygon(view, folded.faces[face].outline))
  "\n<g fill='{blame_color}'>{shapes}</g>"
}

fn draw_numbers(analysis: Analysis, view: View) -> Html {
  (some(_), some(folded)) = (analysis.layers, analysis.folded) else return ""
  var numbers = List<Html>()
  for id, face in folded.faces {
    label = "{id + 1}"
    if place_for(label, view, face.outline) is some(at) {
      numbers.push("<text x='{at.x}' y='{at.y + digit_height / 2 - 1}'>{label}</text>\n")
    }
  }

  "\n<g font-size='11' text-anchor='middle'>{numbers}</g>"
}

// Returns the pixel for the middle of a label, or none if the label doesn't fit inside the outline.
fn place_for(label: Str, view: View, outline: [Point]) -> Point? {
  in_pixels = Shape.around(outline.map(corner => view.nearest_pixel(corner)))
  room = try in_pixels.room_for((label.size * digit_width).ceil_div(2), digit_height / 2)
  corners = room.corners()
  Point { x: corners.sum(at => at.x) / corners.size, y: corners.sum(at => at.y) / corners.size }
}

fn draw_line(view: View, from: Point, to: Point) -> Html {
  "<polyline points='{view.points([from, to])}'/>\n"
}

// A gap is half as long as a dash.
fn draw_crease(ends: Str, direction: Direction?, dash: F64? = none) -> Html {
  length = dash else return "<polyline points='{ends}' stroke='{color_of(direction)}'/>\n"
  dashes = [length, length / 2.0].map(each => each.to_fixed(3).without_trailing_zeros()).join(" ")
  "<polyline points='{ends}' stroke='{color_of(direction)}' stroke-dasharray='{dashes}'/>\n"
}

fn draw_folded(analysis: Analysis, folded: Folded) -> Html {
  paper = Silhouette.of(folded.faces)
  view = View.fitting(paper.origin, paper.width, paper.height, folded_panel_left)
  model = if analysis.layers is some(:stacked(stack)) {
    draw_from_above(view, folded, stack.cells)
  } else {
    draw_silhouette(view, paper)
  }

  size = "{in_squares(paper.width)} by {in_squares(paper.height)}"
  """
    <text x="820" y="40" text-anchor="middle" font-size="18">Folded, {size}</text>
    {model}
    {draw_marks(analysis, view, vertex => analysis.landing_of(folded, vertex))}
    """
}

fn draw_polygon(view: View, corners: [Point]) -> Html {
  "<polygon points='{view.points(corners)}'/>\n"
}

// The order of the layers isn't known, so every face's outline shows through the others.
fn draw_silhouette(view: View, paper: Silhouette) -> Html {
  shapes = paper.shapes.map(shape => draw_polygon(view, shape))
  """
    <g fill="{front_color}" stroke="{edge_color}" stroke-width="4">{shapes}</g>
    <g fill="{front_color}">{shapes}</g>
    <g fill="#b9821f" fill-opacity="0.12" stroke="{edge_color}" stroke-opacity="0.35">{shapes}</g>
    """
}

// Each cell is outlined in its own color, or a viewer would show seams between them.
fn draw_from_above(view: View, folded: Folded, piled: [Cell]) -> Html {
  var fronts = List<Html>(), backs = List<Html>()
  for cell in piled {
    is_back = folded.faces[overhead.top_of(cell)].placement.is_turned_over()
    edit showing = if is_back { backs } else { fronts }
    showing.push(draw_polygon(view, cell.shape.corners()))
  }

  edges = overhead.edges(piled).map(((from, to)) => draw_line(view, from, to))
  """
    <g fill="{front_color}" stroke="{front_color}">{fronts}</g>
    <g fill="{back_color}" stroke="{back_color}">{backs}</g>
    <g stroke="{edge_color}" stroke-width="1.5" stroke-linecap="round">{edges}</g>
    """
}

// A viewer shows a mark's title when it's pointed at.
fn draw_marks(analysis: Analysis, view: View, place_of: fn(Size) -> Point) -> List<Html> {
  var marks = List<Html>()
  for trouble in analysis.troubles {
    for vertex in trouble.vertices() {
      at = place_of(vertex)
      title = "{analysis.mesh.vertices[vertex].at}: {wording.explain(trouble)}"
      marks.push(draw_mark(view.x(at), view.y(at), title))
    }
  }

  marks
}

fn draw_mark(x: Str, y: Str, title: Str) -> Html {
  """
    <circle cx="{x}" cy="{y}" r="8" fill="#ffd500" fill-opacity="0.7" stroke="#111"
    stroke-width="2"><title>{title}</title></circle>

    """
}

fn draw_legend() -> Html {
  """
    <g stroke-width="{pixels(thickest_line)}">
    {draw_crease("40,580 70,580", :mountain)}<text x="78" y="585">mountain</text>
    {draw_crease("170,580 200,580", :valley)}<text x="208" y="585">valley</text>
    {draw_crease("280,576 313,576", :mountain, longest_dash)}
    {draw_crease("280,584 313,584", :valley, longest_dash)}<text x="321" y="585">filled in</text>
    {draw_crease("400,580 430,580", none)}<text x="438" y="585">left unmarked</text>
    </g>
    {draw_mark("570", "580", "trouble")}<text x="586" y="585">troublesome point</text>
    """
}

fn draw_layers_legend(analysis: Analysis) -> List<Html> {
  match analysis.layers {
    some(:stacked(_)) => [
      draw_swatch(760, front_color, "front"),
      draw_swatch(850, back_color, "back"),
    ]
    some(:collision(_)) => [draw_swatch(760, blame_color, "faces to blame")]
    none | some(:gave_up) => []
  }
}

fn draw_swatch(x: Int, color: Str, label: Str) -> Html {
  """

    <rect x="{x}" y="572" width="24" height="16" fill="{color}" stroke="{edge_color}"/>
    <text x="{x + 32}" y="585">{label}</text>
    """
}
