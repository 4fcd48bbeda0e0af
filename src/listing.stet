// Writes a survey as CSV, with one row for each residue.
import csv
import ./angles
import ./regions
import ./survey { Survey, Verdict }

fn verdict_cells(verdict: Verdict) -> List<Text> {
  match verdict {
    :inside(pair, share) => {
      [angles.text(pair.phi), angles.text(pair.psi), "inside", regions.share_text(share), ""]
    }
    :outlier(pair) => [angles.text(pair.phi), angles.text(pair.psi), "outlier", "", ""]
    :no_references(pair, class) => {
      [angles.text(pair.phi), angles.text(pair.psi), "not plotted", "", class.no_references_text()]
    }
    :unusable(reason) => ["", "", "not plotted", "", reason.text()]
  }
}

pub fn to_csv(survey: Survey) -> Text {
  var out = csv.Writer.for_programs(',', line_ending: :lf)
  var header: List<Text> = ["chain", "number", "name", "phi", "psi", "status", "region", "reason"]
  if survey.is_by_class { header += ["class", "omega"] }
  out.write_row(header)
  for entry in survey.entries {
    for cell in [entry.residue.chain, entry.residue.number, entry.residue.name] {
      out.write_cell(cell)
    }

    for cell in verdict_cells(entry.verdict) { out.write_cell(cell) }
    if survey.is_by_class {
      out.write_cell(entry.class?.label else "")
      out.write_cell(entry.omega.map(angles.text) else "")
    }

    out.end_row()
  }

  out.take_text()
}
