import browser
import ./paint/pen { Pen }
import ./paint/pencil { paint_aim }
import ./paint/scene { paint_scene }
import ./parish
import ./rules/sheet { Point }
import ./title_block { TitleBlock }

// A hidden tab gets no frames, so a longer gap than this counts as this.
const longest_frame_ms = 250.0

fn animate(canvas: HTMLCanvasElement) {
  var field_pen = Pen(canvas.get_context("2d") else return)
  var last_frame = await Window.next_frame()
  loop {
    now = await Window.next_frame()
    parish.fit_canvas(F64(canvas.client_width), F64(canvas.client_height))
    parish.advance(min(now - last_frame, longest_frame_ms) / 1000.0)
    last_frame = now
    paint_scene(edit field_pen, parish.world, parish.camera, parish.survey, parish.latest_stone)
    if parish.pointer is some(pixel) {
      paint_aim(edit field_pen, parish.world, parish.camera.in_field(pixel))
    }
  }
}

view Page() {
  live plough = parish.world.ox.plough

  <main class="dark">
    <canvas
      id="field"
      role="img"
      aria-label="A white ox ploughs furrow {@plough.row + 1}, {@plough.way().heading}."
      on.click={parish.drop_stone(parish.camera.in_field(Point(event.x, event.y)))}
      on.pointermove={if not event.touch { parish.point_at(Point(event.x, event.y)) }}
      on.pointerleave={parish.point_at(none)}
      on.mount={await animate(element)}
    ></canvas>
    <TitleBlock/>
  </main>
}
