// The scenes that are under way: who's in each, when it's played, and when it ends.
import ./commons { Pasture }
import ./creature { Creature }
import ./ox { Sown }
import ./pose { cycle }
import ./reading
import ./sheet { Cell }
import ./staging { Part, Staging, Troupe }
import ./stint { Script, is_grounded }
import ./vocabulary { Brood }

const playings = 3

// Players go to their places at this pace, or faster if that would take more than so many cycles.
const gathering_speed = 1.5
const most_gathering_cycles = 4

// A scene begins as its first noun sprouts, and gains its other two words as they ripen. It's known
// by that noun's serial number.
data Scene { opener: Sown, cue: Sown? = none, closer: Sown? = none, calls: Int = 0 }

// The summons to one playing. It lists each side's ids by rank, and gives them all as long to walk.
pub data Call { scene: Int, staging: Staging, doers: List<Int>, others: List<Int>, walking: u16 }
  where walking > 0

fn Call.part_for(self, creature: Creature) -> Part? {
  noun = creature.origin.serial
  if noun == @staging.doers.noun {
    return Part { staging: @staging, party: :doers, rank: try @doers.find(creature.id) }
  }

  if noun != @staging.others.noun { return none }
  Part { staging: @staging, party: :others, rank: try @others.find(creature.id) }
}

pub type Playhouse { scenes: List<Scene> = [] }

pub fn Playhouse.new() -> Playhouse { Playhouse {} }

fn Playhouse.is_showing(self, scene: Int) -> Bool {
  @scenes.any(other => other.opener.serial == scene)
}

// Takes note of a word that has ripened, and returns the scene that its creatures are in, if any.
// Typed words can come in the middle of a record entry, so each can have a scene half heard.
pub fn Playhouse.hear(edit self, sown: Sown) -> Int? {
  claim result is none or sown.word.role is :opens | :closes

  if sown.word.role == :opens {
    @scenes.push(Scene { opener: sown })
    return sown.serial
  }

  // There's none if the first noun's creatures have all gone, or it was on an earlier sheet.
  index = try @scenes.find_where(
    scene => scene.closer is none and scene.opener.word.is_typed == sown.word.is_typed
  )

  edit scene = @scenes[index]
  if sown.word.role is :cues(_, _) { scene.cue = sown }
  if sown.word.role != :closes { return none }
  scene.closer = sown
  scene.opener.serial
}

// Ends the scenes that are over, and calls the players of those that are due to be played.
pub fn Playhouse.direct(
  edit self,
  crowd: [Creature],
  kept_row: Int,
  pasture: Pasture,
) -> List<Call> {
  @scenes.retain(scene => scene.goes_on(crowd, kept_row))

  var calls = List<Call>()
  for edit scene in @scenes {
    if scene.next_call(crowd, pasture) is some(call) {
      calls.push(call)
      scene.calls += 1
    }
  }

  calls
}

// Whether a creature is still a player, and so isn't free to work. One whose scene has ended is
// held until it's back on the ground.
pub fn Playhouse.is_holding(self, creature: Creature) -> Bool {
  :acting(stint) = creature.course else return false
  @is_showing(stint.scene) or not is_grounded(stint.pose())
}

// Gives a player its next script, if one is due.
pub fn Playhouse.hand_script(self, edit player: Creature, calls: [Call]) {
  :acting(stint) = player.course else panic("only a player is given a script")
  way = player.way()
  if not @is_showing(stint.scene) {
    if stint.script is not :alight(_, _) or stint.is_over(way) {
      player.act(Script.alighting(way, stint.pose()))
    }
  } else if calls.first_where(due => due.scene == stint.scene) is some(call)
      and call.part_for(player) is some(part) {
    player.act(Script.playing(part, way, stint.pose(), call.walking))
  } else if stint.is_over(way) {
    player.act(Script.waiting_at(stint.pose()))
  }
}

fn Scene.goes_on(self, crowd: [Creature], kept_row: Int) -> Bool {
  has_somebody(@opener, crowd, kept_row)
    and (@closer.map(noun => has_somebody(noun, crowd, kept_row)) else true)
    and not (@calls == playings and @is_ready(crowd))
}

// This and `is_ready` run in every tick, so they search from the end, where the newest-born are.
fn has_somebody(noun: Sown, crowd: [Creature], kept_row: Int) -> Bool {
  noun.start.row >= kept_row
    and crowd.find_last_where(creature => creature.origin.serial == noun.serial) is not none
}

// Whether all of a scene's players are up, and none is in the middle of a playing.
fn Scene.is_ready(self, crowd: [Creature]) -> Bool {
  for creature in reverse crowd {
    :acting(stint) = creature.course else continue
    if stint.scene != @opener.serial { continue }
    is_free = stint.script is :wait(_) or stint.is_over(creature.way())
    if not (creature.is_up() and is_free) { return false }
  }

  true
}

// Those who are left close ranks for each playing.
fn Scene.next_call(self, crowd: [Creature], pasture: Pasture) -> Call? {
  // The parts are for the scene's own two nouns, and the verb says which are the doers.
  claim if result is some(call) {
    @cue is some(verb)
      and @closer is some(last)
      and call.staging.row == verb.start.row
      and (call.staging.doers.noun, call.staging.others.noun)
        == if verb.word.role is :cues(_, true) {
          (last.serial, @opener.serial)
        } else {
          (@opener.serial, last.serial)
        }
  }

  (cue, closer) = (try @cue, try @closer)
  :cues(verb, is_passive) = cue.word.role else panic("only a verb cues a scene")
  if not @is_ready(crowd) { return none }

  (doer_word, other_word) = if is_passive { (closer, @opener) } else { (@opener, closer) }
  (doers, others) = (ids_from(doer_word, crowd), ids_from(other_word, crowd))
  (row, stage) = (cue.start.row, pasture.around(cue.start))
  staging = Staging {
    verb,
    cue: cue.serial,
    row,
    left: Cell { row, column: stage.first_column }.middle().x,
    right: Cell { row, column: stage.last_column }.middle().x,
    doers: troupe(doer_word, doers.size),
    others: troupe(other_word, others.size),
  }

  call = Call { scene: @opener.serial, staging, doers, others, walking: 1 }
  Call { ..call, walking: frames_to_gather(call, crowd) }
}

fn ids_from(noun: Sown, crowd: [Creature]) -> List<Int> {
  crowd.filter(creature => creature.origin.serial == noun.serial).map(creature => creature.id)
}

fn troupe(noun: Sown, size: Brood) -> Troupe {
  :noun(kind, _) = noun.word.sense else panic("only a noun has players")
  Troupe { noun: noun.serial, name: reading.bare(noun.word.text), kind, size }
}

fn frames_to_gather(call: Call, crowd: [Creature]) -> u16 {
  var farthest = 0.0
  for creature in crowd {
    part = call.part_for(creature) else continue
    mark = part.pose(if creature.way() == :forward { 0 } else { call.staging.length() })
    farthest = max(farthest, mark.place.distance(creature.pose().place))
  }

  cycles = (farthest / gathering_speed / F64(cycle)).ceil()
  u16(cycles.to_int_clamped(1, most_gathering_cycles) * cycle)
}
