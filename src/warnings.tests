import ./samples { helix }
import ./survey { Settings, Survey }

fn warnings_of(references: [Pair], shares: [Share]) -> List<Warning> {
  Survey([], references, Settings { shares: copy shares, bins: 4, smoothing: 0.0 }).warnings
}

test "references may be in radians if every angle is within 6.3 degrees of zero" {
  (near, far) = (each(-630, 0, 630), each(-631, 631))
  small = List.filled(2, Pair { phi: near, psi: -near })
  expect warnings_of(small, [100]) == [:in_radians]

  stray = each(Pair { phi: far, psi: near }, Pair { phi: near, psi: far })
  expect warnings_of(small + [stray, stray] + small, [100]).is_empty()
}

test "the warning of radians comes before any other" {
  expect warnings_of([Pair { phi: -110, psi: -73 }], [90, 50]) == [:in_radians, :holds_all(50)]
  expect warnings_of([helix], [90, 50]) == [:holds_all(50)]
}
