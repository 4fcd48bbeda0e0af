import ./angles { Pair }
import ./panels { Settings }
import ./picture { Picture }
import ./plot
import ./samples { Damage, damaged_chain, helix }

fn rows_of(listing: Str) -> List<List<Text>> {
  columns = ["chain", "number", "name", "phi", "psi", "status", "region", "reason"]
  var reader = csv.named_reader(listing, ','), rows = List<List<Text>>()
  while reader.next() {
    rows.push(columns.map(column => "{reader.get(column) else panic("there's no {column}")}"))
  }

  rows
}

test "the listing has a row for each residue, which says what the picture shows" (
  residues: List<(Pair, Damage)>,
  references: List<Pair>,
) {
  model = damaged_chain(residues)
  settings = Settings { shares: [90, 50], bins: 6, smoothing: 40.0 }
  result = Survey(model, :pooled(references + [helix]), settings)
  (rows, seen) = (rows_of(to_csv(result)), Picture(plot.to_svg(result, "Title")))
  (marks, omitted) = (seen.marks(), seen.list("Not plotted"))
  expect rows.size == model.size
  for at, residue in model {
    label = residue.label()
    [chain, number, name, phi, psi, status, region, reason] = rows[at] else panic("eight cells")
    expect (chain, number, name) == (residue.chain, residue.number, residue.name)
    if marks.first_where(mark => mark.name == label) is some(mark) {
      expect mark.tooltip == "{label}: φ {phi}°, ψ {psi}°" and reason == ""
      expect status == if mark.is_red { "outlier" } else { "inside" }
      expect region
        == (seen.shade_at(mark.spot).map(fill => seen.captions_for("fill", fill)[0]) else "")
    } else {
      expect phi == "" and psi == "" and status == "not plotted" and region == ""
      expect omitted.has("{label}: {reason}")
    }
  }
}

test "a name can't add a cell or a row" {
  var model = samples.helix_of(3)
  model[1].name = each("a,b", `say "a"`, "a\nb", "a\r\nb")
  rows = rows_of(to_csv(Survey(model, :pooled([helix]), Settings {
    shares: [100],
    bins: 6,
    smoothing: 0.0,
  })))

  expect rows.size == 3
  expect rows[1] == ["A", "2", model[1].name, "-60.00", "-45.00", "inside", "100%", ""]
}
