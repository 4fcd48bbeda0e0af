// Adds up the classes, for the figures that a paper quotes about a whole model.
import ./regions { Share }
import ./survey { Survey }

// A verdict has the smallest share that holds its residue, and the larger ones include it.
fn count_within(survey: Survey, share: Share) -> Size {
  survey.entries.count(entry => entry.verdict is :inside(_, smallest) and smallest <= share)
}

// There are no lines without classes, or if nothing is plotted.
pub fn lines(survey: Survey) -> List<Text> {
  plotted = survey.plotted_count()
  if not survey.is_by_class or plotted == 0 { return [] }

  // Every panel has the same shares.
  var counts = survey.panels[0].regions.map(region => {
    ("Within {regions.share_text(region.share)}", count_within(survey, region.share))
  })

  counts.push(("Outliers", survey.outlier_count()))
  counts.map(((name, count)) => {
    "{name}: {regions.portion_text(count, plotted, "plotted residues")}"
  })
}
