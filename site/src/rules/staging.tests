import ../art/figures { figure }

// The narrowest stage is 250 units long, and the longest 600.
fn staged(verb: Verb, doers: Brood, others: Brood, span: F64, kind: Kind = :oak) -> Staging {
  Staging {
    verb,
    cue: 2,
    row: 8,
    left: 25.0,
    right: 25.0 + span,
    doers: Troupe { noun: 1, name: "", kind, size: doers },
    others: Troupe { noun: 3, name: "", kind, size: others },
  }
}

fn poses(staging: Staging, party: Party, frame: Int) -> List<Pose> {
  size = Part { staging, party, rank: 0 }.troupe().size
  List.filled_by(size, rank => Part { staging, party, rank }.pose(frame))
}

fn everyone(staging: Staging, frame: Int) -> List<Pose> {
  poses(staging, :doers, frame) + poses(staging, :others, frame)
}

// How far the last of one line is ahead of the first of another.
fn lead(ahead: [Pose], behind: [Pose]) -> F64 {
  ahead.map(pose => pose.place.x).sorted()[0]
    - behind.map(pose => pose.place.x).sorted().reversed()[0]
}

fn is_down(pose: Pose) -> Bool { pose.height == 0.0 and pose.place.y == ground(8) }

test "every playing takes 4 to 10 seconds, keeps to its stage and its furrow, and has no jump" {
  set_time_limit(120s)
  (verb, span) = (each(Verb.all), each(250.0, 310.0, 600.0))
  for doers in 1..=12 {
    for others in 1..=12 {
      staging = staged(verb, doers, others, span)
      expect 240 <= staging.length() <= 600

      var last = everyone(staging, 0)
      expect last.all(pose => pose.height == 0.0)
      for frame in 0..=staging.length() {
        next = everyone(staging, frame)
        for index, pose in next {
          expect 24.999 <= pose.place.x <= 25.001 + span and sheet.Cell.at(pose.place).row == 8
          expect pose.height >= 0.0 and pose.feet().distance(last[index].feet()) < 8.0
        }

        last = next
      }

      expect last.all(pose => pose.height == 0.0)
    }
  }
}

test "in a chase all run, and the doers close the gap" {
  staging = staged(:chase, each(1, 9, 12), each(1, 12), each(250.0, 600.0))
  gap = frame_gap(staging, 0)
  expect 0.0 < frame_gap(staging, staging.length()) < gap / 2.0
  for frame in 1..=staging.length() {
    expect frame_gap(staging, frame) < frame_gap(staging, frame - 1)
    before = everyone(staging, frame - 1)
    for index, pose in everyone(staging, frame) {
      expect pose.act == :running and pose.facing == :right and pose.place.x > before[index].place.x
    }
  }
}

fn frame_gap(staging: Staging, frame: Int) -> F64 {
  lead(poses(staging, :others, frame), poses(staging, :doers, frame))
}

test "in a procession scattered doers fall into file behind the others, and all walk on" {
  staging = staged(:follow, each(1, 5, 12), each(1, 12), each(250.0, 600.0))
  expect not poses(staging, :doers, 0).any(is_down)

  end = staging.length()
  expect frame_gap(staging, end) > 0.0
  for frame in [end / 2, end] {
    file = everyone(staging, frame).sorted_by(pose => pose.place.x)
    expect file.all(pose => is_down(pose) and pose.act == :walking and pose.facing == :right)
    for index in 1..file.size {
      expect (file[index].place.x - file[index - 1].place.x - frame_gap(staging, end)).abs() < 0.001
    }
  }

  expect everyone(staging, end)[0].place.x > everyone(staging, end / 2)[0].place.x + 40.0
}

test "in a leap the doers run up, take off in turn, and land beyond" {
  staging = staged(:jump, each(1, 5, 12), each(1, 12), each(250.0, 600.0))
  end = staging.length()
  expect lead(poses(staging, :others, 0), poses(staging, :doers, 0)) > 60.0
  expect lead(poses(staging, :doers, end), poses(staging, :others, end)) > 60.0

  var takeoffs = List<Int>()
  for frame in 1..=end {
    expect poses(staging, :others, frame).all(pose => is_down(pose) and pose.act == :standing)
    for rank, pose in poses(staging, :doers, frame) {
      if pose.height > 0.0 and not takeoffs.has(rank) {
        expect poses(staging, :doers, frame - 10)[rank].act == :running
        expect rank == takeoffs.size
        takeoffs.push(rank)
        break
      }
    }
  }

  expect takeoffs.size == staging.doers.size
}

test "a leaper clears the drawing of any kind" {
  staging = staged(:jump, 2, each(1, 12), 250.0, kind: each(Kind.all))
  for frame in 0..=staging.length() by 4 {
    for other in poses(staging, :others, frame) {
      for leaper in poses(staging, :doers, frame) {
        if (leaper.place.x - other.place.x).abs() > 18.0 { continue }
        strokes = figure(staging.others.kind, other).strokes
        expect strokes.all(stroke => stroke.points.all(point => -point.y < leaper.height))
      }
    }
  }
}

test "in a ride the doers lift all the others, bear them along, and set them down" {
  staging = staged(:carry, each(1, 2, 5, 12), each(1, 7, 12), each(250.0, 600.0), kind: :cow)
  end = staging.length()
  expect everyone(staging, 0).all(is_down) and everyone(staging, end).all(is_down)
  expect poses(staging, :others, end)[0].place.x > poses(staging, :others, 0)[0].place.x + 100.0

  for frame in end / 4..end * 3 / 4 {
    (bearers, riders) = (poses(staging, :doers, frame), poses(staging, :others, frame))
    expect bearers.all(pose => is_down(pose) and pose.act == :walking)

    // Each sits on a bearer or on another rider, and has the seat to itself.
    for rider in riders {
      expect (bearers + riders).any(below => {
        (rider.place.x - below.place.x).abs() < 10.0 and 10.0 < rider.height - below.height <= 16.0
      })

      expect riders.count(other => other.feet() == rider.feet()) == 1
    }
  }
}
