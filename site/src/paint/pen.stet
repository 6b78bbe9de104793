// Puts sketches on a canvas, and keeps the browser's paths for those that come up again.
import browser
import ../art/sketch { Sketch }
import ../rules/sheet { Point }
import ../rules/way { Way }

pub table Ink | color: Str {
  chalk       | "#dcefff"
  copper      | "#ffb784"
  rule        | "#79aee6"
  mint        | "#a5f5d2"
  straw       | "#efe3a8"
  white       | "#ffffff"
  paper       | "#0c2548"
}

pub fn Ink.of(way: Way) -> Ink {
  if way == :forward { :chalk } else { :copper }
}

pub data Paths { lines: Path2D, solids: Path2D? }

pub fn Paths.of(sketch: Sketch) -> Paths {
  (lines, solids) = (Path2D(), Path2D())
  for stroke in sketch.strokes {
    trace_points(lines, stroke.points)
    if stroke.is_solid { trace_points(solids, stroke.points) }
  }

  Paths { lines, solids: if sketch.strokes.any(stroke => stroke.is_solid) { solids } else { none } }
}

fn trace_points(path: Path2D, points: [Point]) {
  for index, point in points {
    if index == 0 { path.move_to(point.x, point.y) } else { path.line_to(point.x, point.y) }
  }
}

// Visitors can type any number of different words, so the cache has to be emptied some time.
const most_cached = 12_000

pub type Pen {
  pub context: CanvasRenderingContext2D,
  origin: Point = Point(0.0, 0.0),
  scale: F64 = 1.0,
  // How heavy its lines are, against the usual.
  weight: F64,
  far_corner: Point = Point(0.0, 0.0),
  cache: Map<Text, Paths> = Map(),
}

pub fn Pen.new(context: CanvasRenderingContext2D, weight: F64 = 1.0) -> Pen {
  Pen { context, weight }
}

// Wipes the canvas, and fits it to the screen's pixels. `origin` and `scale` are in CSS pixels.
pub fn Pen.begin(edit self, origin: Point, scale: F64) {
  canvas = @context.canvas
  density = min(window.device_pixel_ratio, 2.0)
  width = (F64(canvas.client_width) * density).to_int_clamped()
  height = (F64(canvas.client_height) * density).to_int_clamped()
  if canvas.width != width { canvas.width = width }
  if canvas.height != height { canvas.height = height }

  @origin = Point(origin.x * density, origin.y * density)
  @scale = scale * density
  @far_corner = Point(F64(width), F64(height))
  @context.reset_transform()
  @context.clear_rect(0, 0, width, height)
  @context.line_cap = :round
  @context.line_join = :round
  @context.text_align = :center
}

// Half erases everything that has been drawn so far.
pub fn Pen.fade(self) {
  @context.reset_transform()
  @dip(:paper, opacity: 0.62)
  @context.fill_rect(0, 0, @far_corner.x, @far_corner.y)
}

// Whether something that's drawn about this place could reach the canvas.
pub fn Pen.can_see(self, place: Point) -> Bool {
  (x, y) = (@origin.x + place.x * @scale, @origin.y + place.y * @scale)
  (across, down) = (150.0 * @scale, 75.0 * @scale)
  -across < x < @far_corner.x + across and -down < y < @far_corner.y + down
}

pub fn Pen.dip(self, ink: Ink, opacity: F64 = 1.0, width: F64 = 0.8, fill: Ink = :paper) {
  @context.stroke_style = ink.color
  @context.fill_style = fill.color
  @context.global_alpha = opacity
  @context.line_width = width * @weight
}

// Moves the origin of what's drawn next to a place in the field. A negative `across` mirrors it.
pub fn Pen.go_to(self, place: Point, across: F64 = 1.0, down: F64 = 1.0) {
  (x, y) = (@origin.x + place.x * @scale, @origin.y + place.y * @scale)
  @context.set_transform(@scale * across, 0, 0, @scale * down, x, y)
}

pub fn Pen.go_home(self) { @go_to(Point(0.0, 0.0)) }

pub fn Pen.draw(self, sketch: Sketch) { @draw_paths(Paths.of(sketch)) }

// Draws a sketch that's always the same for the same name.
pub fn Pen.stamp(edit self, name: Str, make: fn() -> Sketch) {
  if @cache.get(name) is some(known) { return @draw_paths(known) }

  if @cache.size >= most_cached { @cache = Map() }
  paths = Paths.of(make())
  @draw_paths(paths)
  @cache[name] = paths
}

fn Pen.draw_paths(self, paths: Paths) {
  if paths.solids is some(solids) { @context.fill(solids) }
  @context.stroke(paths.lines)
}

// A pool of light. `color` is its red, green and blue, as in "255 220 150".
pub fn Pen.glow(self, place: Point, radius: F64, color: Str, strength: F64) {
  light = @context.create_radial_gradient(0, 0, 0, 0, 0, radius)
  light.add_color_stop(0, "rgb({color})")
  light.add_color_stop(0.3, "rgb({color} / 0.35)")
  light.add_color_stop(1, "rgb({color} / 0)")
  @go_to(place)
  @context.global_alpha = strength
  @context.fill_style = light
  @context.fill_rect(-radius, -radius, 2.0 * radius, 2.0 * radius)
}
