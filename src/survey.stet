// Judges every residue of a model against the references. The picture and the table are both made
// from one Survey, so they can't disagree.
import ./angles { Pair }
import ./backbone { Reason, Residue }
import ./density { Bins, Grid, Smoothing }
import ./regions { Region, Share }

// `inside` has the smallest share whose region holds the residue.
pub type Verdict = inside(Pair, Share) | outlier(Pair) | unusable(Reason)

pub data Entry { residue: Residue, verdict: Verdict }

pub data Settings { shares: List<Share>, bins: Bins, smoothing: Smoothing }

// `regions` go from the smallest share to the largest, and `entries` are in the model's order.
pub type Survey {
  pub readonly grid: Grid,
  pub readonly smoothing: Smoothing,
  pub readonly reference_count: Size,
  pub readonly regions: List<Region>,
  pub readonly entries: List<Entry>,
}

spec fn is_fair(verdict: Verdict, grid: Grid, shaded: [Region]) -> Bool {
  match verdict {
    :inside(pair, share) => shaded.any(region => region.share == share and region.holds(grid, pair))
    :outlier(pair) => every region in shaded { not region.holds(grid, pair) }
    :unusable(_) => true
  }
}

fn judge(pair: Pair, grid: Grid, shaded: [Region]) -> Verdict {
  claim is_fair(result, grid, shaded)
  claim result is :inside(judged, _) | :outlier(judged) and judged == pair

  region = shaded.first_where(region => region.holds(grid, pair)) else return :outlier(pair)
  :inside(pair, region.share)
}

pub fn Survey.new(model: [Residue], references: [Pair], settings: Settings) -> Survey {
  require references.size > 0

  // Every residue has one entry.
  claim result.entries.size == model.size
  claim every at, entry in result.entries { identical(entry.residue, model[at]) }

  // None is plotted beside a break.
  claim every at, entry in result.entries {
    entry.verdict is :unusable(_) or backbone.is_unbroken_at(model, at)
  }

  // Any other is plotted, unless its atoms are in a line.
  claim every at, entry in result.entries {
    if backbone.is_unbroken_at(model, at) and entry.verdict is :unusable(reason) {
      reason is :in_a_line
    }
  }

  // Each chosen share has a region, and each region holds its share of the references.
  claim every share in settings.shares { result.regions.any(region => region.share == share) }
  claim every region in result.regions {
    references.count(pair => region.holds(result.grid, pair)) * 10_000
      >= region.share.units * references.size
  }

  // No higher level would hold it.
  claim every region in result.regions {
    references.count(pair => result.grid.density_at(pair) > region.level) * 10_000
      < region.share.units * references.size
  }

  // An outlier is in none of the regions, and any other plotted residue is in the one it names.
  claim every entry in result.entries { is_fair(entry.verdict, result.grid, result.regions) }

  grid = Grid(references, settings.bins, settings.smoothing)
  var shares = settings.shares.sorted()
  shares.dedup()
  shaded = shares.map(share => Region(grid, references, share))
  entries = List.filled_by(model.size, at => Entry {
    residue: model[at],
    verdict: match backbone.measure(model, at) {
      :measured(pair) => judge(pair, grid, shaded)
      :unusable(reason) => :unusable(reason)
    },
  })

  Survey {
    grid,
    smoothing: settings.smoothing,
    reference_count: references.size,
    regions: shaded,
    entries,
  }
}

// A region holds a pair exactly when one of the runs that are shaded for it covers the pair's cell.
pub proof fn judged_as_shaded(grid: Grid, region: Region, pair: Pair) {
  spec row = density.bin_of(pair.psi, grid.bins)
  spec column = density.bin_of(pair.phi, grid.bins)
  claim region.holds(grid, pair) == regions.covers(region.runs(grid, row), column)
}

pub fn Survey.summary(self) -> Text {
  unusable = @entries.count(entry => entry.verdict is :unusable(_))
  outliers = @entries.count(entry => entry.verdict is :outlier(_))
  residues = @entries.size.with_noun("residue", "residues")
  plotted = (@entries.size - unusable).with_commas()
  "{residues}: {plotted} plotted, including {outliers.with_noun("outlier", "outliers")}, and "
    + "{unusable.with_commas()} not plotted"
}

// A region that has to hold every reference has its edge set by the loneliest one. With only a
// handful, it shrinks to their own cells, and nearly every residue becomes an outlier.
pub fn Survey.warning(self) -> Text? {
  region =
    try @regions.first_where(region => region.held == @reference_count and region.share < 100)
  "Warning: the {regions.share_text(region.share)} region holds every reference, so there are too "
    + "few of them, or too few bins, to place its edge"
}
