// Judges every residue of a model against the references. The picture and the table are both made
// from one Survey, so they can't disagree.
import ./angles { Pair }
import ./backbone { Reason, Residue }
import ./density { Grid }
import ./panels { Panel, Settings, is_right_size }
import ./regions { Region, Share, is_in_order }

part proofs/survey

// `inside` has the smallest share whose region holds the residue.
pub type Verdict = inside(Pair, Share) | outlier(Pair) | unusable(Reason)

pub data Entry { residue: Residue, verdict: Verdict }

// `entries` are in the model's order.
pub type Survey { pub readonly panel: Panel, pub readonly entries: List<Entry> }

spec fn is_fair(verdict: Verdict, grid: Grid, shaded: [Region]) -> Bool {
  match verdict {
    :inside(pair, share) => {
      shaded.any(region => region.share == share and region.holds(grid, pair))
        and every region in shaded {
          if region.holds(grid, pair) { share <= region.share }
        }
    }
    :outlier(pair) => every region in shaded { not region.holds(grid, pair) }
    :unusable(_) => true
  }
}

// Whether this share of the references, or more, are in denser places than the pair.
spec fn is_outranked(pair: Pair, share: Share, grid: Grid, references: [Pair]) -> Bool {
  references.count(other => grid.density_at(other) > grid.density_at(pair)) * 10_000
    >= share.units * references.size
}

spec fn is_flagged_rightly(
  verdict: Verdict,
  shares: [Share],
  grid: Grid,
  references: [Pair],
) -> Bool {
  match verdict {
    :inside(pair, _) => any share in shares { not is_outranked(pair, share, grid, references) }
    :outlier(pair) => every share in shares { is_outranked(pair, share, grid, references) }
    :unusable(_) => true
  }
}

fn judge(pair: Pair, grid: Grid, shaded: [Region]) -> Verdict {
  proved require is_in_order(shaded)
  claim is_fair(result, grid, shaded)
  claim result is :inside(judged, _) | :outlier(judged) and judged == pair

  region = shaded.first_where(region => region.holds(grid, pair)) else return :outlier(pair)
  :inside(pair, region.share)
}

pub fn Survey.new(model: [Residue], references: [Pair], settings: Settings) -> Survey {
  require references.size > 0

  // Every residue has one entry.
  claim result.entries.size == model.size
  claim every at, entry in result.entries { identical(entry.residue, model[at]) }

  // None is plotted beside a break.
  claim every at, entry in result.entries {
    entry.verdict is :unusable(_) or backbone.is_unbroken_at(model, at)
  }

  // Any other is plotted, unless its atoms are in a line.
  claim every at, entry in result.entries {
    if backbone.is_unbroken_at(model, at) and entry.verdict is :unusable(reason) {
      reason is :in_a_line
    }
  }

  // It's plotted at its own angles, or else the reason that's given is true of it.
  claim every at, entry in result.entries {
    match entry.verdict {
      :inside(pair, _) | :outlier(pair) => backbone.has_angles(model, at, pair)
      :unusable(reason) => backbone.has_fault(model, at, reason)
    }
  }

  claim identical(result.panel, Panel(references, settings))

  // An outlier is in none of the regions, and any other plotted residue names the smallest share
  // whose region holds it.
  claim every entry in result.entries {
    is_fair(entry.verdict, result.panel.grid, result.panel.regions)
  }

  // However the regions are found, no ordinary residue is flagged and no unusual one is passed.
  // It's an outlier just when every chosen share of the references is in denser places than it is.
  claim every entry in result.entries {
    is_flagged_rightly(entry.verdict, settings.shares, result.panel.grid, references)
  }

  panel = Panel(references, settings)
  (grid, shaded) = (panel.grid, panel.regions)
  entries = List.filled_by(model.size, at => Entry {
    residue: model[at],
    verdict: match backbone.measure(model, at) {
      :measured(pair) => judge(pair, grid, shaded)
      :unusable(reason) => :unusable(reason)
    },
  })

  prove every entry in entries {
    is_flagged_rightly(entry.verdict, settings.shares, grid, references)
  } by {
    fair_is_flagged_rightly(entry.verdict, settings.shares, grid, shaded, references)
  }

  Survey { panel, entries }
}

// A region holds a pair exactly when one of the runs that are shaded for it covers the pair's cell.
pub proof fn judged_as_shaded(grid: Grid, region: Region, pair: Pair) {
  spec row = density.bin_of(pair.psi, grid.bins)
  spec column = density.bin_of(pair.phi, grid.bins)
  claim region.holds(grid, pair) == regions.covers(region.runs(grid, row), column)
}

pub fn Survey.summary(self) -> Text {
  unusable = @entries.count(entry => entry.verdict is :unusable(_))
  outliers = @entries.count(entry => entry.verdict is :outlier(_))
  residues = @entries.size.with_noun("residue", "residues")
  plotted = (@entries.size - unusable).with_commas()
  "{residues}: {plotted} plotted, including {outliers.with_noun("outlier", "outliers")}, and "
    + "{unusable.with_commas()} not plotted"
}
