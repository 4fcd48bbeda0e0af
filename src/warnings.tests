import ./density { Bins }
import ./panels { Panel, Settings }
import ./samples { helix }

fn warnings_of(references: [Pair], shares: [Share], bins: Bins = 4) -> List<Warning> {
  Panel(references, Settings { shares: copy shares, bins, smoothing: 0.0 }).warnings
}

test "references may be in radians if every angle is within 6.3 degrees of zero" {
  (near, far) = (each(-630, 0, 630), each(-631, 631))
  small = List.filled(2, Pair { phi: near, psi: -near })
  expect warnings_of(small, [100], bins: 1) == [:in_radians]

  stray = each(Pair { phi: far, psi: near }, Pair { phi: near, psi: far })
  expect warnings_of(small + [stray, stray] + small, [100], bins: 1).is_empty()
}

test "the warning of radians comes before any other" {
  expect warnings_of([Pair { phi: -110, psi: -73 }], [90, 50]) == [:in_radians, :holds_all(50)]
  expect warnings_of([helix], [90, 50]) == [:holds_all(50)]
  expect warnings_of([Pair { phi: -110, psi: -73 }], [100]) == [:in_radians, :too_sparse(1, 1)]
}

const lone_pairs = [Pair { phi: 6000, psi: 4000 }, Pair { phi: -12000, psi: 13500 }]

// Two references that each have a cell to themselves, and the rest in one cell.
fn with_two_alone(total: Size) -> List<Pair> { List.filled(total - 2, helix) + lone_pairs }

test "the outliers have to be more than twice what the largest share leaves out" {
  // The region leaves one reference out, and the two in the next cell can't stand alone.
  references = with_two_alone(29) + [lone_pairs[0]]
  expect warnings_of(references, [50, 95]).is_empty()
  expect warnings_of(references, [95.01, 50]) == [:too_sparse(3, 30)]
}

test "the outliers have to be more than 0.1% of the references" {
  expect warnings_of(with_two_alone(2000), [100]).is_empty()
  expect warnings_of(with_two_alone(1999), [100]) == [:too_sparse(2, 1999)]
}

test "outliers aren't counted beside a region that holds every reference" {
  expect warnings_of(with_two_alone(20), [100]) == [:too_sparse(2, 20)]
  expect warnings_of(with_two_alone(20), [100, 99]) == [:holds_all(99)]
}

test "other references at the same angles still count" {
  expect warnings_of(with_two_alone(4) + [lone_pairs[0]], [100]) == [:too_sparse(1, 5)]
}

test "there are no outliers to warn of if the whole plot is shaded" {
  one_in_each = List.filled_by(16, at => {
    Pair { phi: at / 4 * 9000 - 18000, psi: at % 4 * 9000 - 18000 }
  })

  expect warnings_of(one_in_each, [100]).is_empty()
  expect warnings_of(one_in_each[1..], [100]) == [:too_sparse(15, 15)]
  expect warnings_of(one_in_each[..15], [100]) == [:too_sparse(15, 15)]
}

test "the percentage has two decimals, with halves rounded up" {
  (outliers, total, figures) = each(
    (14, 1000, "1.40% of the references (14 of 1,000)"),
    (1, 800, "0.13% of the references (1 of 800)"),
    (1, 801, "0.12% of the references (1 of 801)"),
    (201, 20_000, "1.01% of the references (201 of 20,000)"),
    (1234, 1234, "100.00% of the references (1,234 of 1,234)"),
  )
  expect Warning.too_sparse(outliers, total).text()
    == "Warning: judged by the others alone, {figures} are outliers, so there are too few of them or too little smoothing"
}
