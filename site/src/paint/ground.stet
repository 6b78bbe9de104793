// Paints the plots, both those that lie idle and those that are being worked.
import ../art/plots { lamplight, lantern_at, plot_sketch, share_done }
import ../art/sketch { mix }
import ../rules/commons { fading_ticks, wasted_at }
import ../rules/creature { Creature }
import ../rules/easing { ramp }
import ../rules/errand { Plot, full_progress }
import ../rules/village { Village }
import ./pen { Pen }

pub fn paint_plots(edit pen: Pen, village: Village) {
  for plot in village.commons.idle {
    fading = ramp(F64(wasted_at(plot) - village.now), 0.0, F64(fading_ticks))
    paint_plot(edit pen, plot, plot.progress, fading * appearing(plot, village.now))
  }

  for creature in village.creatures { paint_plot_of(edit pen, creature, village.now) }
}

pub fn paint_plot_of(edit pen: Pen, creature: Creature, now: Int) {
  if creature.course is :errand(errand) and errand.film.plot is some(plot) {
    paint_plot(edit pen, plot, errand.progress(), appearing(plot, now))
  }
}

fn appearing(plot: Plot, now: Int) -> F64 {
  ramp(F64(now - plot.staked_at), 0.0, F64(fading_ticks))
}

// A plot brightens while it's changing.
fn paint_plot(edit pen: Pen, plot: Plot, progress: Int, presence: F64) {
  if not pen.can_see(plot.place) { return }

  light = if plot.chore == :light { lamplight(share_done(progress)) } else { 0.0 }
  if light > 0.0 {
    lantern = plot.place.moved(plot.side.sign * lantern_at.0, lantern_at.1)
    pen.glow(lantern, 50.0, "255 214 120", 0.7 * light * presence)
  }

  attention = ramp(F64(min(progress, full_progress - progress)), 0.0, 20.0)
  pen.dip(
    :straw,
    opacity: presence * mix(0.58, 1.0, attention),
    width: 0.8,
    fill: if light > 0.5 { :straw } else { :paper },
  )
  pen.go_to(plot.place, across: plot.side.sign)
  rounded = progress / 2 * 2
  pen.stamp("{plot.chore.name} {rounded}", () => plot_sketch(plot.chore, rounded))
}
