// Judges every residue of a model against the references. The picture and the listing are both made
// from one Survey, so they can't disagree.
import ./angles { Angle, Pair }
import ./backbone { Reason, Residue }
import ./classes { Class }
import ./density { Grid }
import ./panels { Panel, References, Settings, is_right_size, panel_for }
import ./regions { Region, Share, is_in_order }

part proofs/survey

// `inside` has the smallest share whose region holds the residue.
pub type Verdict =
  | inside(Pair, Share)
  | outlier(Pair)
  | no_references(Pair, Class)
  | unusable(Reason)

// Says why the residue isn't plotted, or returns none if it is.
pub fn Verdict.reason_text(self) -> Text? {
  match self {
    :inside(_, _) | :outlier(_) => none
    :no_references(_, class) => "there are no {class.label} references"
    :unusable(reason) => reason.text()
  }
}

// `class` and `omega` are none if the references are pooled, or the residue is unusable.
pub data Entry { residue: Residue, verdict: Verdict, class: Class? = none, omega: Angle? = none }

// `entries` are in the model's order.
pub type Survey {
  pub readonly is_by_class: Bool,
  pub readonly panels: List<Panel>,
  pub readonly entries: List<Entry>,
}

spec fn is_fair(verdict: Verdict, grid: Grid, shaded: [Region]) -> Bool {
  match verdict {
    :inside(pair, share) => {
      shaded.any(region => region.share == share and region.holds(grid, pair))
        and every region in shaded {
          if region.holds(grid, pair) { share <= region.share }
        }
    }
    :outlier(pair) => every region in shaded { not region.holds(grid, pair) }
    :no_references(_, _) | :unusable(_) => true
  }
}

// Whether this share of the references, or more, are in denser places than the pair.
spec fn is_outranked(pair: Pair, share: Share, grid: Grid, references: [Pair]) -> Bool {
  references.count(other => grid.density_at(other) > grid.density_at(pair)) * 10_000
    >= share.units * references.size
}

spec fn is_flagged_rightly(
  verdict: Verdict,
  shares: [Share],
  grid: Grid,
  references: [Pair],
) -> Bool {
  match verdict {
    :inside(pair, _) => any share in shares { not is_outranked(pair, share, grid, references) }
    :outlier(pair) => every share in shares { is_outranked(pair, share, grid, references) }
    :no_references(_, _) | :unusable(_) => true
  }
}

fn judge(pair: Pair, panel: Panel) -> Verdict {
  proved require is_in_order(panel.regions)
  claim is_fair(result, panel.grid, panel.regions)
  claim result is :inside(judged, _) | :outlier(judged) and judged == pair

  region =
    panel.regions.first_where(region => region.holds(panel.grid, pair)) else return :outlier(pair)
  :inside(pair, region.share)
}

fn entry_at(model: [Residue], at: Size, all_panels: [Panel], is_by_class: Bool) -> Entry {
  require at < model.size

  residue = model[at]
  pair = match backbone.measure(model, at) {
    :measured(measured) => measured
    :unusable(reason) => return Entry { residue, verdict: :unusable(reason) }
  }

  var omega: Angle? = none, class: Class? = none
  if is_by_class {
    omega = backbone.omega_between(model[at - 1], residue)
    class = classes.classify(residue, omega, model[at + 1])
  }

  verdict = match panel_for(all_panels, class) {
    some(panel) => judge(pair, panel)
    none => :no_references(pair, class else panic("pooled references always have a panel"))
  }

  Entry { residue, verdict, class, omega }
}

pub fn Survey.new(model: [Residue], references: References, settings: Settings) -> Survey {
  require references.size() > 0

  // Every residue has one entry.
  claim result.entries.size == model.size
  claim every at, entry in result.entries { identical(entry.residue, model[at]) }

  // None is plotted beside a break.
  claim every at, entry in result.entries {
    entry.verdict is :unusable(_) or backbone.is_unbroken_at(model, at)
  }

  // Any other is plotted, unless its atoms are in a line.
  claim every at, entry in result.entries {
    if backbone.is_unbroken_at(model, at) and entry.verdict is :unusable(reason) {
      reason is :in_a_line
    }
  }

  // It's plotted at its own angles, or else the reason that's given is true of it.
  claim every at, entry in result.entries {
    match entry.verdict {
      :inside(pair, _) | :outlier(pair) | :no_references(pair, _) =>
        backbone.has_angles(model, at, pair)
      :unusable(reason) => backbone.has_fault(model, at, reason)
    }
  }

  // The references have no say in whether it has angles.
  claim every at, entry in result.entries {
    (entry.verdict is :unusable(_)) == (backbone.measure(model, at) is :unusable(_))
  }

  // A residue has a class just when it has angles and the references are by class. Its class and
  // omega come from its own row and the ones beside it.
  claim result.is_by_class == (references is :by_class(_))
  claim every at, entry in result.entries {
    if result.is_by_class and entry.verdict is not :unusable(_) {
      0 < at < model.size - 1
        and entry.omega == backbone.omega_between(model[at - 1], model[at])
        and entry.class == classes.classify(model[at], entry.omega, model[at + 1])
    } else {
      entry.class is none and entry.omega is none
    }
  }

  // A class with references has one panel, which is made from all of them and from no others.
  claim every class: Class? {
    result.panels.count(panel => panel.class == class) == min(references.pairs_for(class).size, 1)
  }

  claim every panel in result.panels {
    references.pairs_for(panel.class).size > 0
      and identical(panel, Panel(references.pairs_for(panel.class), settings, panel.class))
  }

  // A plotted residue has a panel, and one that's said to lack references really does.
  claim every entry in result.entries {
    match entry.verdict {
      :inside(_, _) | :outlier(_) => result.panels.any(panel => panel.class == entry.class)
      :no_references(_, class) => entry.class == class and references.pairs_for(class).is_empty()
      :unusable(_) => true
    }
  }

  // An outlier is in none of its panel's regions, and any other plotted residue names the smallest
  // share whose region holds it.
  claim every entry in result.entries {
    every panel in result.panels {
      if panel.class == entry.class { is_fair(entry.verdict, panel.grid, panel.regions) }
    }
  }

  // However the regions are found, no ordinary residue is flagged and no unusual one is passed.
  // It's an outlier just when every chosen share of its references is in denser places than it is.
  claim every entry in result.entries {
    every panel in result.panels {
      if panel.class == entry.class {
        is_flagged_rightly(
          entry.verdict,
          settings.shares,
          panel.grid,
          references.pairs_for(entry.class),
        )
      }
    }
  }

  all_panels = references.to_panels(settings)
  prove every class: Class {
    all_panels.any(panel => panel.class == class) or references.pairs_for(class).is_empty()
  } by {
    // A class has one panel if it has any references, so a class with no panel has none.
    prove all_panels.count(panel => panel.class == class)
      == min(references.pairs_for(class).size, 1)
  }

  is_by_class = references is :by_class(_)
  entries = List.filled_by(model.size, at => entry_at(model, at, all_panels, is_by_class))
  prove every entry in entries {
    every panel in all_panels {
      if panel.class == entry.class {
        is_flagged_rightly(
          entry.verdict,
          settings.shares,
          panel.grid,
          references.pairs_for(panel.class),
        )
      }
    }
  } by {
    fair_is_flagged_rightly(
      entry.verdict,
      settings.shares,
      panel.grid,
      panel.regions,
      references.pairs_for(panel.class),
    )
  }

  Survey { is_by_class, panels: all_panels, entries }
}

// Changing the other classes' references changes neither a class's panel nor its verdicts.
pub proof fn other_classes_are_ignored(
  model: [Residue],
  references: References,
  changed: References,
  settings: Settings,
  class: Class,
) {
  require references is :by_class(rows)
    and changed is :by_class(changed_rows)
    and rows.filter(row => row.class == class) == changed_rows.filter(row => row.class == class)
  require references.size() > 0, changed.size() > 0
  claim if Survey(model, references, settings) returns before
      and Survey(model, changed, settings) returns after {
    every panel in before.panels {
      if panel.class == class { after.panels.any(other => identical(other, panel)) }
    }
  }

  claim if Survey(model, references, settings) returns before
      and Survey(model, changed, settings) returns after {
    every at, entry in before.entries {
      if entry.class == class { identical(after.entries[at], entry) }
    }
  }

  prove references.pairs_for(class) == changed.pairs_for(class)

  if Survey(model, references, settings) returns before
      and Survey(model, changed, settings) returns after {
    prove every panel in before.panels {
      every other in after.panels {
        if panel.class == class and other.class == class { identical(other, panel) }
      }
    }

    prove before.panels.count(panel => panel.class == class)
      == after.panels.count(panel => panel.class == class)
    prove every at, entry in before.entries { after.entries[at].class == entry.class }
  }
}

// A region holds a pair exactly when one of the runs that are shaded for it covers the pair's cell.
pub proof fn judged_as_shaded(grid: Grid, region: Region, pair: Pair) {
  spec row = density.bin_of(pair.psi, grid.bins)
  spec column = density.bin_of(pair.phi, grid.bins)
  claim region.holds(grid, pair) == regions.covers(region.runs(grid, row), column)
}

pub fn Survey.plotted_count(self) -> Size {
  @entries.count(entry => entry.verdict is :inside(_, _) | :outlier(_))
}

pub fn Survey.outlier_count(self) -> Size { @entries.count(entry => entry.verdict is :outlier(_)) }

pub fn Survey.summary(self) -> Text {
  plotted = @plotted_count()
  outliers = @outlier_count().with_noun("outlier", "outliers")
  residues = @entries.size.with_noun("residue", "residues")
  "{residues}: {plotted.with_commas()} plotted, including {outliers}, and "
    + "{(@entries.size - plotted).with_commas()} not plotted"
}

pub fn Survey.warning_lines(self) -> List<Text> {
  @panels.flat_map(panel => panel.warnings.map(warning => warning.text(panel.class)))
}
