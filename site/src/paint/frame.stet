// Paints one frame of the field, from the back to the front.
import ../rules/creature { Creature }
import ../rules/field { Field }
import ./folk
import ./furrows
import ./ground
import ./pen { Pen }
import ./pencil { Fall, Survey }

pub fn paint_frame(edit pen: Pen, field: Field, survey: Survey, latest_stone: Fall?) {
  furrows.paint_ruling(edit pen, field)
  pencil.paint_plan(edit pen, field, survey)
  pencil.paint_stones(edit pen, field.ox.plough.stones, latest_stone)
  ground.paint_plots(edit pen, field.village)
  furrows.paint_footlights(pen, field)
  folk.paint_folk(edit pen, field.village, field.sheet)

  // The words go over the crowd, so that nobody can hide one by standing on it.
  furrows.paint_words(edit pen, field)
  furrows.paint_team(edit pen, field)
}

// Dims a frame that has been painted, apart from one creature, with its plot or its twin.
pub fn single_out(edit pen: Pen, field: Field, subject: Creature) {
  village = field.village
  pen.fade()
  if village.meetings.first_where(pair => pair.has(subject.id)) is some(pair) {
    return folk.paint_meeting(edit pen, pair, field.sheet, village.now)
  }

  ground.paint_plot_of(edit pen, subject, village.now)
  folk.paint_creature(edit pen, subject)
}
