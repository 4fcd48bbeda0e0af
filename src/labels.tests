import ./angles { Pair }

const test_width = 70.0

fn overlap(a: Position, b: Position, width: F64, height: F64) -> Bool {
  (a.x - b.x).abs() < width and (a.y - b.y).abs() < height
}

test "labels stay inside the plot, and cover no mark and no other label" (pairs: List<Pair>) {
  marks = pairs.map(frame.position_of)
  var space = Space(marks), centers = List<Position>()
  for mark in marks {
    center = (space.place(mark, test_width) else continue).center
    expect 84.0 + 35.0 <= center.x <= 804.0 - 35.0 and 88.0 + 6.5 <= center.y <= 808.0 - 6.5
    expect not marks.any(other => overlap(center, other, 35.0 + 5.0, 6.5 + 5.0))
    expect not centers.any(other => overlap(center, other, test_width, 13.0))
    centers.push(center)
  }
}

test "a mark by itself always gets a label, even in a corner" (pair: Pair) {
  mark = frame.position_of(pair)
  var space = Space([mark])
  expect space.place(mark, test_width) is not none
}

test "a crowd gets labels until the room runs out" {
  mark = Position { x: 400.0, y: 400.0 }
  var space = Space([mark])
  for _ in 0..4 { expect space.place(mark, test_width) is not none }
  expect space.place(mark, test_width) is none
}

test "a label's line doesn't pass through another mark" {
  mark = Position { x: 400.0, y: 400.0 }
  var space = Space([mark, Position { x: 412.0, y: 400.0 }])
  while space.place(mark, test_width) is some(placement) {
    expect not (placement.anchor.y == mark.y and placement.anchor.x > mark.x)
  }
}
