// Paints one frame of the field, from the back to the front.
import ../rules/field { Field }
import ../rules/sheet { Point }
import ./folk
import ./furrows
import ./ground
import ./lens { Lens }
import ./pen { Pen }
import ./pencil { Fall, Survey }

pub fn paint_scene(edit pen: Pen, field: Field, lens: Lens, survey: Survey, latest_stone: Fall?) {
  pen.begin(lens.on_canvas(Point(0.0, 0.0)), lens.scale())
  furrows.paint_ruling(edit pen, field)
  pencil.paint_plan(edit pen, field, survey)
  pencil.paint_stones(edit pen, field.ox.plough.stones, latest_stone)
  ground.paint_plots(edit pen, field.village)
  folk.paint_folk(edit pen, field.village)

  // The words go over the crowd, so that nobody can hide one by standing on it.
  furrows.paint_words(edit pen, field)
  furrows.paint_team(edit pen, field)
}
