import ../helpers/fields { risen }

test "twins face each other, whichever way they were going" {
  (side, facing) = (each(-1.0, 1.0), each(Side.left, Side.right))
  pose =
    regarding(Pose { place: Point(3.0, 0.0), facing, act: :walking }, Point(0.0, 0.0), side, 1.0)
  expect pose.act == :standing and pose.place.x * pose.facing.sign < 0.0
}

test "a twin who's stopped aloft is drawn coming down, and lies down on the ground" {
  pair = Meeting { one: risen("cow", 0, 100.0), other: risen("cow", 1, 100.0), met_at: 0 }
  aloft = Pose { ..pair.one.pose(), height: 64.0 }
  heights =
    List.filled_by(30, now => regarding(aloft, pair.place(), 1.0, share_settled(pair, now)).height)
  expect heights[0] == 64.0 and heights[29] == 0.0
  for now in 1..30 { expect 0.0 <= heights[now - 1] - heights[now] < 4.0 }
}
