fn at_degrees(phi: Int, psi: Int) -> Pair { Pair { phi: phi * 100, psi: psi * 100 } }

// Six references in one cell, three in another and one in a third.
fn three_clusters() -> List<Pair> {
  List.filled(6, at_degrees(-60, -45))
    + List.filled(3, at_degrees(-120, 130))
    + [at_degrees(60, 45)]
}

test "a region takes the densest clusters first, and only as many as it needs" {
  references = three_clusters()
  grid = Grid(references, 36, 5.0)
  expect Region(grid, references, 0.01).held == 6
  expect Region(grid, references, 60).held == 6
  expect Region(grid, references, 60.01).held == 9
  expect Region(grid, references, 90).held == 9
  expect Region(grid, references, 90.01).held == 10
  expect Region(grid, references, 100).held == 10
}

test "even 100% leaves out the places that no reference is near" {
  references = three_clusters()
  grid = Grid(references, 36, 5.0)
  expect not Region(grid, references, 100).holds(grid, at_degrees(100, -100))
}

test "cells that tie are both kept" {
  references = [at_degrees(-60, -45), at_degrees(60, 45)]
  expect Region(Grid(references, 36, 5.0), references, 50).held == 2
}

test "a region that crosses an edge is shaded on both sides" {
  references = [at_degrees(175, 0), at_degrees(-175, 0)]
  grid = Grid(references, 36, 10.0)
  region = Region(grid, references, 100)
  expect region.runs(grid, 18) == [Run { start: 0, end: 1 }, Run { start: 35, end: 36 }]
  expect region.runs(grid, 0).is_empty()
}

test "a larger share's region contains a smaller one's" (
  first: Pair,
  others: List<Pair>,
  a: Share,
  b: Share,
) {
  references = [first] + others
  grid = Grid(references, 12, 30.0)
  expect Region(grid, references, max(a, b)).level <= Region(grid, references, min(a, b)).level
}

expect share_text(99.8) == "99.8%"
expect share_text(100) == "100%"
