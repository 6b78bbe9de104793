import ./staging { Party, Staging, Troupe }
import ./vocabulary { Verb }

const here = Pose { place: Point(300.0, ground(6)), facing: :left, act: :standing }

fn part_in(verb: Verb, party: Party) -> Part {
  (doers, others) = (
    Troupe { noun: 1, name: "", kind: :hen, size: 3 },
    Troupe { noun: 3, name: "", kind: :cow, size: 5 },
  )
  Part {
    staging: Staging { verb, cue: 2, row: 8, left: 25.0, right: 625.0, doers, others },
    party,
    rank: 2,
  }
}

fn watch(script: Script, way: Way) -> List<Stint> {
  var stint = Stint(1, script, way)
  var frames: List<Stint> = [stint]
  while not stint.is_over(way) {
    stint = stint.played(way)
    frames.push(stint)
  }

  frames
}

fn poses_in_play(part: Part, way: Way) -> List<Pose> {
  frames = watch(Script.playing(part, way, here, 192), way)
  expect frames[0].pose() == here and frames[191].part_in_play() is none
  frames.filter(stint => stint.part_in_play() == part).map(stint => stint.pose())
}

test "a part played backward is the forward part, frame for frame in reverse" {
  part = part_in(each(Verb.all), each(Party.all))
  forward = poses_in_play(part, :forward)
  expect forward == List.filled_by(part.staging.length() + 1, frame => part.pose(frame))
  expect poses_in_play(part, :backward) == forward.reversed()
}

test "a player walks to its place head first, or tail first if it lives backward" {
  way = each(Way.all)
  frames = watch(Script.playing(part_in(:chase, :doers), way, here, 192), way)
  for index in 1..192 {
    (before, after) = (frames[index - 1].pose(), frames[index].pose())
    expect (Side.of(after.place.x - before.place.x) == after.facing) == (way == :forward)
  }
}

test "one who's aloft comes straight down, whichever way it lives" {
  (way, aloft) = (each(Way.all), Pose { ..here, height: 72.0 })
  poses = watch(Script.alighting(way, aloft), way).map(stint => stint.pose())
  expect poses[0] == aloft and poses.all(pose => pose.place == here.place)
  for index in 1..poses.size {
    expect (poses[index - 1].height - poses[index].height - 1.5).abs() < 0.001
    expect is_grounded(poses[index]) == (index == poses.size - 1)
  }
}
