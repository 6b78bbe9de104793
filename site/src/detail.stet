// The enlarged view of one creature. It shows whoever is pointed at, and otherwise makes a tour.
import browser
import icons { Icon }
import ./paint/frame { paint_frame, single_out }
import ./paint/pen { Pen }
import ./parish
import ./rules/captions
import ./rules/creature { Creature }
import ./rules/sheet { Point }
import ./rules/sighting { Tour, creature_at, find_creature }

const magnification = 2.3

// The tour stays this many ticks with one of its own choosing, and with one that a visitor chose.
const toured_ticks = 480
const chosen_ticks = 1500

// The last ticks of a stay, by when the work that it came to see is over.
const spare_ticks = 120

// For this many ticks twins are still stepping apart, so a tour that comes now misses little.
const just_met_ticks = 30

var tour = Tour()
var watched_id = 0
var watched_until = 0
var newest_id = 0

pub live subject = find_creature(parish.world.village, parish.world.sheet, @watched_id)

fn watch(creature: Creature, ticks: Int) {
  @watched_id = creature.id
  @watched_until = parish.world.village.now + ticks
}

// Returns whether there's a creature, or a creature's word, at this point of the field.
pub fn watch_at(point: Point) -> Bool {
  pointed = creature_at(parish.world.village, parish.world.sheet, point) else return false
  watch(pointed, chosen_ticks)
  true
}

pub fn watch_next() {
  watch(@tour.next(parish.world.village, @subject?.creature) else return, toured_ticks)
}

// The tour breaks off for the first thing to rise from a typed sentence, and it leaves someone a
// little early if twins have just met.
fn continue_tour() {
  village = parish.world.village
  if village.creatures.last() is some(newest) and newest.id != @newest_id and not newest.is_up() {
    @newest_id = newest.id
    is_watching_typed = @subject?.creature.origin.word.is_typed else false
    if newest.origin.word.is_typed and not is_watching_typed { watch(newest, chosen_ticks) }
  }

  ticks_left = if @subject is none { 0 } else { @watched_until - village.now }
  if ticks_left < spare_ticks
      and village.meetings.last() is some(pair)
      and village.now - pair.met_at < just_met_ticks {
    watch(pair.one, toured_ticks)
  } else if ticks_left <= 0 {
    watch_next()
  }
}

fn animate(canvas: HTMLCanvasElement) {
  var detail_pen = Pen(canvas.get_context("2d") else return, weight: 0.7)
  loop {
    _ = await Window.next_frame()
    continue_tour()
    paint(edit detail_pen, Point(F64(canvas.client_width) / 2.0, F64(canvas.client_height) / 2.0))
  }
}

fn paint(edit detail_pen: Pen, middle: Point) {
  focus = @subject?.heart else parish.world.ox.place_ago(3.0)
  detail_pen.begin(middle.moved(-focus.x * magnification, -focus.y * magnification), magnification)
  paint_frame(edit detail_pen, parish.world, parish.survey, parish.latest_stone)
  if @subject is some(seen) { single_out(edit detail_pen, parish.world, seen.creature) }
}

pub view Detail() {
  <section class="detail" aria-label="Detail">
    <canvas
      id="detail"
      role="img"
      aria-label="The creature, enlarged"
      on.mount={await animate(element)}
    ></canvas>
    <div class="caption">
      if @subject is some(seen) {
        <h2 class={seen.creature.way().name}>{captions.name(seen.creature)}</h2>
        <p class="doing">{captions.doing(seen)}</p>
        <p class="origin">{captions.origin(seen.creature)}</p>
      } else {
        <h2>"Nobody is about"</h2>
        <p>"The next noun will put that right."</p>
      }
    </div>
    <div class="prompt">
      <small>"Point at anyone to trace them."</small>
      <button class="small" on.click={watch_next()}>
        "Another"<Icon name={icons.chevron_right}/>
      </button>
    </div>
  </section>
}
