// Works out all that comes from one set of references: a grid, its regions and any warnings.
import ./angles { Pair }
import ./classes { Class, Reference }
import ./density { Bins, Grid, Smoothing }
import ./regions { Region, Share, is_in_order }
import ./warnings { Warning }

pub data Settings { shares: List<Share>, bins: Bins, smoothing: Smoothing }

// Either one set judges every residue, or each class has its own.
pub type References = pooled(List<Pair>) | by_class(List<Reference>)

pub fn References.size(self) -> Size {
  match self {
    :pooled(pairs) => pairs.size
    :by_class(rows) => rows.size
  }
}

// The pairs that judge a class. Pooled references judge the residues that are given none.
pub fn References.pairs_for(self, class: Class?) -> List<Pair> {
  claim if self is :pooled(pairs) and class is none { result == pairs }

  // None of the class's references is lost, and no other class's is let in.
  claim if self is :by_class(rows) {
    every pair: Pair {
      result.count(own => own == pair) == rows.count(row => row.class == class and row.pair == pair)
    }
  }

  match self {
    :pooled(pairs) => if class is none { pairs } else { [] }
    :by_class(rows) => rows.filter(row => row.class == class).map(row => row.pair)
  }
}

// `class` is none for pooled references. `regions` go from the smallest share to the largest.
pub type Panel {
  pub readonly class: Class?,
  pub readonly grid: Grid,
  pub readonly smoothing: Smoothing,
  pub readonly reference_count: Size,
  pub readonly regions: List<Region>,
  pub readonly warnings: List<Warning>,
}
  claim is_in_order(@regions)

// Finds the panel that judges a class, or the pooled one if `class` is none.
pub fn panel_for(all_panels: [Panel], class: Class?) -> read Panel? {
  all_panels.first_where(panel => panel.class == class)
}

pub spec fn is_right_size(region: Region, grid: Grid, references: [Pair]) -> Bool {
  references.count(pair => grid.density_at(pair) > region.level) * 10_000
    < region.share.units * references.size
    <= references.count(pair => grid.density_at(pair) >= region.level) * 10_000
}

fn regions_for(chosen: [Share], grid: Grid, references: [Pair]) -> List<Region> {
  require references.size > 0
  claim every share in chosen { result.any(region => region.share == share) }
  claim every region in result { chosen.has(region.share) }
  claim is_in_order(result)
  claim every region in result { is_right_size(region, grid, references) }
  claim every region in result {
    region.held == references.count(pair => region.holds(grid, pair))
  }

  var shares = chosen.sorted()
  shares.dedup()
  shares.map(share => Region(grid, references, share))
}

pub fn Panel.new(references: [Pair], settings: Settings, class: Class? = none) -> Panel {
  require references.size > 0
  claim result.class == class

  // The grid is made from all of these references with these settings, which the legend reports.
  claim result.grid == Grid(references, settings.bins, settings.smoothing)
  claim identical(result.smoothing, settings.smoothing)
  claim result.reference_count == references.size

  // Each chosen share has one region, and there are no others.
  claim every share in settings.shares { result.regions.any(region => region.share == share) }
  claim every region in result.regions { settings.shares.has(region.share) }

  // Each region counts the references that it holds, and they're at least its share.
  claim every region in result.regions {
    region.held == references.count(pair => region.holds(result.grid, pair))
  }

  claim every region in result.regions {
    references.count(pair => region.holds(result.grid, pair)) * 10_000
      >= region.share.units * references.size
  }

  // No higher level would hold it.
  claim every region in result.regions {
    references.count(pair => result.grid.density_at(pair) > region.level) * 10_000
      < region.share.units * references.size
  }

  // Each warning is given just when it's due, with the right figures. None of the claims above
  // depends on them.
  claim every warning: Warning {
    result.warnings.has(warning)
      == warnings.is_due(warning, references, result.grid, result.regions)
  }

  claim warnings.are_in_order(result.warnings)

  grid = Grid(references, settings.bins, settings.smoothing)
  shaded = regions_for(settings.shares, grid, references)
  found = warnings.find(references, grid, shaded)
  Panel {
    class,
    grid,
    smoothing: settings.smoothing,
    reference_count: references.size,
    regions: shaded,
    warnings: found,
  }
}

// A class with no references has no panel.
pub fn References.to_panels(self, settings: Settings) -> List<Panel> {
  require @size() > 0
  claim every class: Class? {
    result.count(panel => panel.class == class) == min(@pairs_for(class).size, 1)
  }

  claim every panel in result {
    @pairs_for(panel.class).size > 0
      and identical(panel, Panel(@pairs_for(panel.class), settings, panel.class))
  }

  if self is :pooled(pairs) { return [Panel(pairs, settings)] }

  var made = List<Panel>()
  for at, class in Class.all {
    invariant every sought: Class? {
      made.count(panel => panel.class == sought)
        == if sought is some(done) and Int(done) < at { min(@pairs_for(sought).size, 1) } else { 0 }
    }

    own = @pairs_for(class)
    if not own.is_empty() { made.push(Panel(own, settings, class)) }
  }

  made
}
