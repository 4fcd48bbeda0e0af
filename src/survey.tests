import ./classes { Reference }
import ./samples { Amino, chain_with, helix, peptide_with, sheet, strained }

fn survey_of(pairs: [Pair], references: [Pair]) -> Survey {
  settings = Settings { shares: [100, 50, 100], bins: 36, smoothing: 10.0 }
  Survey(chain_with([helix] + pairs + [helix]), :pooled(references), settings)
}

test "a residue gets the smallest share whose region holds it" {
  survey = survey_of([helix, sheet, strained], [helix, helix, sheet])
  expect survey.panels[0].regions.map(region => region.share.units) == [5000, 10000]
  expect survey.entries.map(entry => entry.verdict) == [
    :unusable(:chain_start),
    :inside(helix, 50),
    :inside(sheet, 100),
    :outlier(strained),
    :unusable(:chain_end),
  ]

  expect survey.summary() == "5 residues: 3 plotted, including 1 outlier, and 2 not plotted"
}

test "references across an edge keep a residue from being an outlier" {
  near_edge = Pair { phi: -10000, psi: -17500 }
  far_from_edge = Pair { phi: -10000, psi: 17500 - 3000 }
  references = List.filled(20, Pair { phi: -10000, psi: 17500 }) + [helix]
  entries = survey_of([near_edge, far_from_edge], references).entries
  expect entries[1].verdict == :inside(near_edge, 100)
  expect entries[2].verdict == :outlier(far_from_edge)
}

test "a model is never an outlier against all of its own angles" (first: Pair, others: List<Pair>) {
  pairs = [first] + others
  entries = survey_of(pairs, pairs).entries
  expect entries.count(entry => entry.verdict is :inside(_, _)) == pairs.size
}

test "there's a warning if a share below 100% can't leave out any reference" {
  expect survey_of([], [helix, helix, sheet]).panels[0].warnings == [:too_sparse(1, 3)]
  expect survey_of([], [helix, sheet]).panels[0].warnings == [:holds_all(50)]
}

type FewBins = Int where 1 <= it <= 12
type Degrees = Int where 0 <= it <= 40

test "if one change to the references or the settings places the edge, the warning names it" (
  first: Pair,
  others: List<Pair>,
  bins: FewBins,
  degrees: Degrees,
) {
  references = [first] + others
  settings = Settings { shares: [50], bins, smoothing: F64(degrees) }
  [.., warning] = Panel(references, settings).warnings else return
  if warning is not :holds_all(_) { return }
  remedies = [
    ("too few of them", Panel(references + [helix, helix, sheet], settings)),
    ("too little smoothing", Panel(references, Settings { ..settings, smoothing: 60.0 })),
    ("too few bins", Panel(references, Settings { ..settings, bins: 36 })),
  ]

  for (cause, mended) in remedies {
    if mended.regions[0].held < mended.reference_count { expect warning.text().contains(cause) }
  }
}

const coarse = Settings { shares: [90, 50], bins: 6, smoothing: 30.0 }

test "the same angles can be sound for one class and an outlier for another" {
  model = peptide_with([(:gly, strained), (:ala, strained), (:val, sheet)])
  references: List<Reference> = [
    Reference { class: :glycine, pair: strained },
    Reference { class: :general, pair: helix },
  ]
  survey = Survey(model, :by_class(references), coarse)
  expect survey.entries[1..4].map(entry => entry.verdict)
    == [:inside(strained, 50), :outlier(strained), :no_references(sheet, :ile_val)]
  expect survey.summary() == "5 residues: 2 plotted, including 1 outlier, and 3 not plotted"
  expect survey.warning_lines().map(line => "{line.cut(':').0}")
    == ["Warning (general)", "Warning (glycine)"]
}

test "each class is judged just as if its references were the only ones" (
  residues: List<(Amino, Pair)>,
  omega: Angle,
  first: Reference,
  others: List<Reference>,
) {
  (model, references) = (peptide_with(residues, omega), [first] + others)
  survey = Survey(model, :by_class(references), coarse)
  for class in Class.all {
    own = references.filter(row => row.class == class).map(row => row.pair)
    found = survey.panels.filter(panel => panel.class == class)
    expect found.size == min(own.size, 1)
    if own.is_empty() {
      for entry in survey.entries {
        expect (entry.class == class)
          == (entry.verdict is :no_references(_, named) and named == class)
      }

      continue
    }

    alone = Survey(model, :pooled(own), coarse)
    expect found[0].grid == alone.panels[0].grid and found[0].regions == alone.panels[0].regions
    expect found[0].warnings == alone.panels[0].warnings
    for at, entry in survey.entries {
      if entry.class == class { expect entry.verdict == alone.entries[at].verdict }
    }
  }
}
