// Judges every residue of a model against the references. The picture and the table are both made
// from one Survey, so they can't disagree.
import ./angles { Pair }
import ./backbone { Reason, Residue }
import ./density { Bins, Grid, Smoothing }
import ./regions { Region, Share, is_in_order }
import ./warnings { Warning }

part proofs/survey

// `inside` has the smallest share whose region holds the residue.
pub type Verdict = inside(Pair, Share) | outlier(Pair) | unusable(Reason)

pub data Entry { residue: Residue, verdict: Verdict }

pub data Settings { shares: List<Share>, bins: Bins, smoothing: Smoothing }

// `regions` go from the smallest share to the largest, and `entries` are in the model's order.
pub type Survey {
  pub readonly grid: Grid,
  pub readonly smoothing: Smoothing,
  pub readonly reference_count: Size,
  pub readonly regions: List<Region>,
  pub readonly entries: List<Entry>,
  pub readonly warnings: List<Warning>,
}

spec fn is_fair(verdict: Verdict, grid: Grid, shaded: [Region]) -> Bool {
  match verdict {
    :inside(pair, share) => {
      shaded.any(region => region.share == share and region.holds(grid, pair))
        and every region in shaded {
          if region.holds(grid, pair) { share <= region.share }
        }
    }
    :outlier(pair) => every region in shaded { not region.holds(grid, pair) }
    :unusable(_) => true
  }
}

// Whether this share of the references, or more, are in denser places than the pair.
spec fn is_outranked(pair: Pair, share: Share, grid: Grid, references: [Pair]) -> Bool {
  references.count(other => grid.density_at(other) > grid.density_at(pair)) * 10_000
    >= share.units * references.size
}

spec fn is_flagged_rightly(
  verdict: Verdict,
  shares: [Share],
  grid: Grid,
  references: [Pair],
) -> Bool {
  match verdict {
    :inside(pair, _) => any share in shares { not is_outranked(pair, share, grid, references) }
    :outlier(pair) => every share in shares { is_outranked(pair, share, grid, references) }
    :unusable(_) => true
  }
}

fn judge(pair: Pair, grid: Grid, shaded: [Region]) -> Verdict {
  proved require is_in_order(shaded)
  claim is_fair(result, grid, shaded)
  claim result is :inside(judged, _) | :outlier(judged) and judged == pair

  region = shaded.first_where(region => region.holds(grid, pair)) else return :outlier(pair)
  :inside(pair, region.share)
}

fn regions_for(chosen: [Share], grid: Grid, references: [Pair]) -> List<Region> {
  require references.size > 0
  claim every share in chosen { result.any(region => region.share == share) }
  claim every region in result { chosen.has(region.share) }
  claim is_in_order(result)
  claim every region in result { is_right_size(region, grid, references) }
  claim every region in result {
    region.held == references.count(pair => region.holds(grid, pair))
  }

  var shares = chosen.sorted()
  shares.dedup()
  shares.map(share => Region(grid, references, share))
}

pub fn Survey.new(model: [Residue], references: [Pair], settings: Settings) -> Survey {
  require references.size > 0

  // Every residue has one entry.
  claim result.entries.size == model.size
  claim every at, entry in result.entries { identical(entry.residue, model[at]) }

  // None is plotted beside a break.
  claim every at, entry in result.entries {
    entry.verdict is :unusable(_) or backbone.is_unbroken_at(model, at)
  }

  // Any other is plotted, unless its atoms are in a line.
  claim every at, entry in result.entries {
    if backbone.is_unbroken_at(model, at) and entry.verdict is :unusable(reason) {
      reason is :in_a_line
    }
  }

  // It's plotted at its own angles, or else the reason that's given is true of it.
  claim every at, entry in result.entries {
    match entry.verdict {
      :inside(pair, _) | :outlier(pair) => backbone.has_angles(model, at, pair)
      :unusable(reason) => backbone.has_fault(model, at, reason)
    }
  }

  // The grid is made from all of these references with these settings, which the legend reports.
  claim result.grid == Grid(references, settings.bins, settings.smoothing)
  claim identical(result.smoothing, settings.smoothing)
  claim result.reference_count == references.size

  // Each chosen share has one region, and there are no others.
  claim every share in settings.shares { result.regions.any(region => region.share == share) }
  claim every region in result.regions { settings.shares.has(region.share) }
  claim is_in_order(result.regions)

  // Each region counts the references that it holds, and they're at least its share.
  claim every region in result.regions {
    region.held == references.count(pair => region.holds(result.grid, pair))
  }

  claim every region in result.regions {
    references.count(pair => region.holds(result.grid, pair)) * 10_000
      >= region.share.units * references.size
  }

  // No higher level would hold it.
  claim every region in result.regions {
    references.count(pair => result.grid.density_at(pair) > region.level) * 10_000
      < region.share.units * references.size
  }

  // An outlier is in none of the regions, and any other plotted residue names the smallest share
  // whose region holds it.
  claim every entry in result.entries { is_fair(entry.verdict, result.grid, result.regions) }

  // However the regions are found, no ordinary residue is flagged and no unusual one is passed.
  // It's an outlier just when every chosen share of the references is in denser places than it is.
  claim every entry in result.entries {
    is_flagged_rightly(entry.verdict, settings.shares, result.grid, references)
  }

  // Each warning is given just when it's due, with the right figures. None of the claims above
  // depends on them.
  claim every warning: Warning {
    result.warnings.has(warning)
      == warnings.is_due(warning, references, result.grid, result.regions)
  }

  claim warnings.are_in_order(result.warnings)

  grid = Grid(references, settings.bins, settings.smoothing)
  shaded = regions_for(settings.shares, grid, references)
  entries = List.filled_by(model.size, at => Entry {
    residue: model[at],
    verdict: match backbone.measure(model, at) {
      :measured(pair) => judge(pair, grid, shaded)
      :unusable(reason) => :unusable(reason)
    },
  })

  prove every entry in entries {
    is_flagged_rightly(entry.verdict, settings.shares, grid, references)
  } by {
    fair_is_flagged_rightly(entry.verdict, settings.shares, grid, shaded, references)
  }

  found = warnings.find(references, grid, shaded)
  Survey {
    grid,
    smoothing: settings.smoothing,
    reference_count: references.size,
    regions: shaded,
    entries,
    warnings: found,
  }
}

// A region holds a pair exactly when one of the runs that are shaded for it covers the pair's cell.
pub proof fn judged_as_shaded(grid: Grid, region: Region, pair: Pair) {
  spec row = density.bin_of(pair.psi, grid.bins)
  spec column = density.bin_of(pair.phi, grid.bins)
  claim region.holds(grid, pair) == regions.covers(region.runs(grid, row), column)
}

pub fn Survey.summary(self) -> Text {
  unusable = @entries.count(entry => entry.verdict is :unusable(_))
  outliers = @entries.count(entry => entry.verdict is :outlier(_))
  residues = @entries.size.with_noun("residue", "residues")
  plotted = (@entries.size - unusable).with_commas()
  "{residues}: {plotted} plotted, including {outliers.with_noun("outlier", "outliers")}, and "
    + "{unusable.with_commas()} not plotted"
}
