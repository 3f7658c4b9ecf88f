test "a pitch where the home side attacks left is turned round, and not mirrored" {
  expect spot_at(0.9, 0.25, :right) == Spot { x: 945, y: 170 }
  expect spot_at(0.9, 0.25, :left) == Spot { x: 105, y: 510 }
  expect spot_at(0.5, 0.5, each(Direction.all)) == Spot { x: 525, y: 340 }
}

test "a ball may be out of play, but not out of the ground" {
  expect spot_at(-0.02, 1.05, :right) == Spot { x: -21, y: 714 }
  expect spot_at(each(-1.0, 2.0), each(-1.0, 2.0), each(Direction.all)) is not none
  expect spot_at(each(-1.01, 2.01, F64.infinity()), 0.5, :left) is none
}

test "spots are near up to ten metres" {
  expect Spot { x: 0, y: 0 }.is_near(Spot { x: 60, y: 80 })
  expect not Spot { x: 0, y: 0 }.is_near(Spot { x: 60, y: 81 })
}
