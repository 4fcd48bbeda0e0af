// Writes a survey as CSV, with one row for each residue.
import csv
import ./angles
import ./regions
import ./survey { Survey, Verdict }

const plain_header = "chain,number,name,phi,psi,status,region,reason"
const class_header: Text = plain_header + ",class,omega"

// A file's first line is known to be a header or not after this many bytes.
pub const max_header_bytes = class_header.size + 1

pub fn starts_with_header(contents: [u8]) -> Bool {
  first_line = contents.cut('\n').0
  first_line == plain_header.bytes or first_line == class_header.bytes
}

// The cells from phi to region.
fn verdict_cells(verdict: Verdict) -> [Text; 4] {
  match verdict {
    :inside(pair, share) => {
      [angles.text(pair.phi), angles.text(pair.psi), "inside", regions.share_text(share)]
    }
    :outlier(pair) => [angles.text(pair.phi), angles.text(pair.psi), "outlier", ""]
    :no_references(pair, _) => [angles.text(pair.phi), angles.text(pair.psi), "not plotted", ""]
    :unusable(_) => ["", "", "not plotted", ""]
  }
}

pub fn to_csv(survey: Survey) -> Text {
  var out = csv.Writer.for_programs(',', line_ending: :lf)
  header = if survey.is_by_class { class_header } else { plain_header }
  for column in header.split(',') { out.write_cell(column) }
  out.end_row()
  for entry in survey.entries {
    for cell in [entry.residue.chain, entry.residue.number, entry.residue.name] {
      out.write_cell(cell)
    }

    for cell in verdict_cells(entry.verdict) { out.write_cell(cell) }
    out.write_cell(entry.verdict.reason_text() else "")
    if survey.is_by_class {
      out.write_cell(entry.class?.label else "")
      out.write_cell(entry.omega.map(angles.text) else "")
    }

    out.end_row()
  }

  out.take_text()
}
