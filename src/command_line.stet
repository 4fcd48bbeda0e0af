// The command's options. The comments on Options and on its fields are the text of --help.
import cli
import ./density { Bins, Smoothing }
import ./regions { Percent, Share }

// Makes a Ramachandran plot of a protein model, shaded by your own reference angles.
pub data Options {
  // a table with the columns chain, number, name, n_x, n_y, n_z, ca_x, ca_y, ca_z, c_x, c_y, c_z
  model: cli.File,
  references: cli.File,  // a table with the columns phi and psi, in degrees
  out: cli.File?,  // save the result here, and don't print it
  csv: Bool,  // make a table of the residues in place of the SVG picture
  with_csv: Bool,  // save that table too, beside the picture that --out names, as a .csv file
  classes: Bool,  // judge each class of residue by its own references, named in a class column
  title: Text?,  // the picture's heading
  // the percentages of the references to shade; a residue outside the largest is an outlier
  shares: Shares = Shares { list: [50, 90, 98, 99.8] },
  smoothing: Smoothing = 8.0,  // the standard deviation of the smoothing, in degrees
  bins: Bins = 360,            // the number of grid cells along each side
}
  where not (with_csv and csv), "--with-csv can't be used with --csv",
    not with_csv or out is not none, "--with-csv needs --out"

pub Options is cli.Cli {
  model as "MODEL"
  references as "REFERENCES"
  out as "-o --out FILE"
  shares as "--shares LIST"
  smoothing as "--smoothing DEGREES"
}

pub data Shares { list: List<Share> }

pub Shares is Shown {
  fn text(self) -> Text {
    @list.map(share => share.text().without_trailing_zeros()).join(",")
  }
}

pub Shares is FromText {
  misfit = "must be like 90,99.95: above 0 and up to 100, with at most two decimals"

  fn read(text: Str) -> Shares? {
    var list = List<Share>()
    for item in text.split(',') { list.push(try Share.of(try Percent.read(item.trim()))) }
    Shares { list }
  }
}
