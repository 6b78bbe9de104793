// The Backward Furrow. This file has the field's canvas, its frame loop, its pointer and its keys.
import browser
import ./detail
import ./paint/frame { paint_frame }
import ./paint/pen { Pen }
import ./paint/pencil { paint_crosshair, paint_landing }
import ./paint/tracing { paint_trace }
import ./parish { RandomSeeds, Seeds }
import ./rules/crosshair { Crosshair }
import ./rules/sheet { Point }
import ./title_block { TitleBlock }

with Seeds = RandomSeeds {}

// A hidden tab gets no frames, so a longer gap than this counts as this.
const longest_frame_ms = 250.0

// Where the mouse is over the canvas, in pixels.
var pointer: Point? = none

var crosshair: Crosshair? = none

fn animate(canvas: HTMLCanvasElement) {
  var field_pen = Pen(canvas.get_context("2d") else return)
  var last_frame = await Window.next_frame()
  loop {
    now = await Window.next_frame()
    is_new_sheet = parish.fit_canvas(F64(canvas.client_width), F64(canvas.client_height))
    if is_new_sheet {
      @crosshair = none
      detail.watch_next()
    }

    parish.advance(min(now - last_frame, longest_frame_ms) / 1000.0)
    last_frame = now
    paint(edit field_pen)
  }
}

fn paint(edit field_pen: Pen) {
  field_pen.begin(parish.camera.on_canvas(Point(0.0, 0.0)), parish.camera.scale())
  paint_frame(edit field_pen, parish.world, parish.survey, parish.latest_stone)
  if detail.subject is some(seen) { paint_trace(edit field_pen, parish.world.village, seen) }

  if @crosshair is some(crosshair) {
    paint_landing(edit field_pen, parish.world, crosshair.place(parish.world))
    paint_crosshair(field_pen, crosshair.target(parish.world))
  } else if @pointer is some(pixel) {
    paint_landing(edit field_pen, parish.world, parish.camera.in_field(pixel))
  }
}

fn hover(event: PointerEvent) {
  if event.touch { return }

  pixel = Point(event.x, event.y)
  @pointer = pixel
  @crosshair = none
  _ = detail.watch_at(parish.camera.in_field(pixel))
}

// A finger can't hover, so a tap on a creature traces it, and a tap anywhere else drops a stone.
fn press(event: PointerEvent) {
  point = parish.camera.in_field(Point(event.x, event.y))
  if not (event.touch and detail.watch_at(point)) { parish.drop_stone(point) }
}

fn steer(event: KeyEvent) {
  if event.alt or event.ctrl or event.meta { return }

  step = if event.shift { 10 } else { 1 }
  (across, down) = match event.key {
    "ArrowLeft" => (-step, 0)
    "ArrowRight" => (step, 0)
    "ArrowUp" => (0, -step)
    "ArrowDown" => (0, step)
    else => return
  }

  event.prevent_default()
  moved = (@crosshair else Crosshair(parish.world)).moved(across, down, parish.world)
  @crosshair = moved
  _ = detail.watch_at(moved.target(parish.world))
}

fn drop_stone_by_key() {
  if @crosshair is some(crosshair) {
    parish.drop_stone(crosshair.place(parish.world))
  } else {
    parish.drop_stone_ahead()
  }
}

view Page() {
  live row = parish.world.ox.plough.row
  live way = parish.world.ox.plough.way()

  <main class="dark">
    <canvas
      id="field"
      role="button"
      tabindex="0"
      aria-describedby="keys news"
      aria-label="A white ox ploughs furrow {@row + 1}, {@way.heading}."
      on.click={press(event)}
      on.keydown={steer(event)}
      on.keydown.enter={drop_stone_by_key()}
      on.keydown.space.prevent={drop_stone_by_key()}
      on.keydown.escape={@crosshair = none}
      on.blur={@crosshair = none}
      on.pointermove={hover(event)}
      on.pointerleave={@pointer = none}
      on.mount={await animate(element)}
    ></canvas>
    <p id="keys">"The arrow keys point, faster with Shift. Enter drops a stone."</p>
    <TitleBlock/>
  </main>
}
