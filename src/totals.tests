import ./angles { Pair }
import ./classes { Reference }
import ./panels { Settings }
import ./samples { Amino, helix, peptide_with, sheet, strained }

// A helix is within 50% for the general class, and a sheet for glycine. Both are within 99.5%.
fn totals_of(residues: [(Amino, Pair)]) -> List<Text> {
  references = [helix, helix, sheet].map(pair => Reference { class: :general, pair })
    + [sheet, sheet, helix].map(pair => Reference { class: :glycine, pair })
  settings = Settings { shares: [99.5, 50, 99.5], bins: 4, smoothing: 0.0 }
  lines(Survey(peptide_with(residues), :by_class(references), settings))
}

test "each plotted residue counts by its own class, and a share includes the smaller ones" {
  expect totals_of([(:ala, helix), (:gly, sheet), (:gly, helix), (:ala, strained), (:val, helix)])
    == [
      "Within 50%: 50.00% of the plotted residues (2 of 4)",
      "Within 99.5%: 75.00% of the plotted residues (3 of 4)",
      "Outliers: 25.00% of the plotted residues (1 of 4)",
    ]
}

test "halves are rounded up" {
  residues = List.filled(1598, (Amino.ala, helix)) + List.filled(2, (Amino.ala, strained))
  expect totals_of(residues)[1..] == [
    "Within 99.5%: 99.88% of the plotted residues (1,598 of 1,600)",
    "Outliers: 0.13% of the plotted residues (2 of 1,600)",
  ]
}

test "there are no totals if nothing is plotted" {
  expect totals_of([]).is_empty() and totals_of([(:val, helix)]).is_empty()
}
