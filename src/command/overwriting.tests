// Which files the command may save over, and which it has to keep.
import file_details
import server/scenarios { CommandResult, read_file, run_command, write_file }
import ./fixtures {
  crambin, crambin_listing, crambin_messages, crambin_references, earlier_results, helix_and_sheet,
  strained_leucine, strained_leucine_listing,
}
import ./scenes { unsmoothed, with_crambin, with_files, with_inputs }

const results_header = "chain,number,name,phi,psi,status,region,reason"

fn kept(name: Str) -> CommandResult {
  stderr = "rama: {name} isn't an earlier result, so it won't be replaced\n"
  CommandResult { exit_code: 2, stderr }
}

// What a file at the listing's name is made of.
type Scrap = header | class_columns | line_feed | carriage_return | coordinates | byte(u8)

fn Scrap.bytes(self) -> List<u8> {
  match self {
    :header => concat([results_header])
    :class_columns => concat([",class,omega"])
    :line_feed => ['\n']
    :carriage_return => ['\r']
    :coordinates => concat([crambin])
    :byte(value) => [value]
  }
}

test "an input is never overwritten" with scenarios {
  with_crambin(() => {
    expect run_command("model refs -o {each("model", "./refs")}")
      == CommandResult { exit_code: 2, stderr: "rama: --out is one of the input files\n" }
    expect read_file("model") == crambin and read_file("refs") == crambin_references
  })
}

test "if the listing would overwrite an input, neither file is saved" with scenarios {
  name = each("model", "./refs")
  with_files([("model.csv", crambin), ("refs.csv", crambin_references)], () => {
    expect run_command("model.csv refs.csv -o {name}.svg --with-csv")
      == CommandResult { exit_code: 2, stderr: "rama: {name}.csv is one of the input files\n" }
    expect read_file("model.csv") == crambin and read_file("refs.csv") == crambin_references
    expect read_file("{name}.svg") is none
  })
}

test "an earlier result isn't replaced while it serves as the references" with scenarios {
  with_files([("model", crambin), ("refs.csv", crambin_listing)], () => {
    expect run_command("model refs.csv --bins 36 --smoothing 0 -o refs.svg --with-csv")
      == CommandResult { exit_code: 2, stderr: "rama: refs.csv is one of the input files\n" }
    expect read_file("refs.csv") == crambin_listing and read_file("refs.svg") is none
  })
}

test "a listing with classes replaces the one from an earlier round" with scenarios {
  model = """
    chain,number,name,n_x,n_y,n_z,ca_x,ca_y,ca_z,c_x,c_y,c_z
    A,1,MET,2.087,-0.913,0.766,3.537,-1.049,0.823,4.103,-1.492,-0.522
    A,2,ALA,3.458,-2.480,-1.133,3.870,-2.969,-2.443,3.694,-1.895,-3.512
    A,3,GLY,2.548,-1.222,-3.485,2.218,-0.230,-4.501,1.590,-0.885,-5.727
    A,4,SER,1.352,-2.189,-5.638,0.658,-2.915,-6.695,-0.555,-3.659,-6.148
    A,5,PRO,-1.674,-3.560,-6.858,-1.707,-2.873,-8.144,-1.661,-1.359,-7.962
    A,6,LYS,-1.178,-0.660,-8.983,-1.119,0.797,-8.955,-2.518,1.404,-8.911
    """
  next = """
    chain,number,name,n_x,n_y,n_z,ca_x,ca_y,ca_z,c_x,c_y,c_z
    A,1,MET,2.087,-0.913,0.766,3.537,-1.049,0.823,4.103,-1.492,-0.522
    A,2,ALA,3.458,-2.480,-1.133,3.870,-2.969,-2.443,3.694,-1.895,-3.512
    A,3,GLY,2.548,-1.222,-3.485,2.218,-0.230,-4.501,3.174,0.957,-4.445
    A,4,VAL,3.439,1.440,-3.235,4.386,2.531,-3.037,5.471,2.143,-2.038
    A,5,SER,6.718,2.457,-2.376,7.836,2.240,-1.465,8.622,3.528,-1.240
    A,6,PRO,8.952,3.801,0.018,8.677,2.867,1.103,7.196,2.866,1.467
    A,7,LYS,6.732,1.757,2.034,5.346,1.641,2.470,5.042,2.613,3.605
    """
  class_references = """
    phi,psi,class
    -65.00,-45.00,general
    -65.00,-45.00,general
    -125.00,135.00,general
    -65.00,-45.00,glycine
    -75.00,155.00,cis-proline
    """
  listed = """
    chain,number,name,phi,psi,status,region,reason,class,omega
    A,1,MET,,,not plotted,,"first in its chain, so it has no phi",,
    A,2,ALA,-65.03,-45.04,inside,50%,,general,178.03
    A,3,GLY,-64.94,-44.96,outlier,,,glycine,-176.01
    A,4,VAL,-125.08,135.03,not plotted,,there are no ile-val references,ile-val,177.01
    A,5,SER,-125.01,135.00,inside,50%,,pre-proline,174.99
    A,6,PRO,-74.99,155.02,inside,50%,,cis-proline,5.01
    A,7,LYS,,,not plotted,,"last in its chain, so it has no psi",,

    """
  options = unsmoothed(bins: 36, shares: "50,100")
  with_inputs(model, class_references, () => {
    write_file("next", next)
    write_file("out/Round3.csv", crambin_listing)
    both = run_command("model refs {options} --classes -o out/Round3.SVG --with-csv")
    expect both.exit_code == 0 and both.stdout == ""
    expect both.stderr.contains("6 residues: 3 plotted, including 1 outlier, and 3 not plotted")

    again = run_command("next out/Round3.csv {options} --classes --csv")
    expect again.exit_code == 0 and again.stdout == listed
  })
}

test "an earlier result with classes is replaced by one without" with scenarios {
  options = unsmoothed(bins: 36, shares: "100")
  with_inputs(strained_leucine, helix_and_sheet, () => {
    write_file("plot.csv", earlier_results.lines()[..2].join("\n") + "\n")
    result = run_command("model refs {options} -o plot.svg --with-csv")
    expect result.exit_code == 0 and result.stdout == ""
    expect result.stderr.contains("5 residues: 3 plotted, including 1 outlier, and 2 not plotted")
    expect read_file("plot.csv") == strained_leucine_listing
  })
}

test "the listing replaces only a file that's empty or begins with a line that's a header" (
  scraps: List<Scrap>,
) with scenarios {
  start = each("", results_header, "{results_header},class,omega")
  earlier = concat([start, scraps.flat_map(scrap => scrap.bytes())])
  first_line = earlier.cut('\n').0.utf8_lossy()
  is_result = first_line == results_header or first_line == "{results_header},class,omega"
  with_crambin(() => {
    write_file("plot.svg", "earlier")
    write_file("plot.csv", earlier)
    result = run_command("model refs --bins 36 -o plot.svg --with-csv")
    if earlier.is_empty() or is_result {
      expect result == CommandResult { stderr: crambin_messages }
        and read_file("plot.csv") == crambin_listing
    } else {
      expect result == kept("plot.csv")
      expect scenarios.read_file_bytes("plot.csv") == earlier and read_file("plot.svg") == "earlier"
    }
  })
}

test "a file that only looks like an earlier result is kept" with scenarios {
  earlier = each(
    "\n{crambin_listing}",
    "\u{feff}{crambin_listing}",
    crambin_listing.replace("\n", "\r\n"),
    crambin_listing.replace(",", "\t"),
    crambin_listing.upper_ascii(),
    crambin_listing.replace("reason", "reason,class"),
    crambin_listing.replace("reason", "reason,class,omega,note"),
    results_header.trim_suffix("n"),
  )
  with_crambin(() => {
    write_file("plot.csv", earlier)
    expect run_command("model refs --bins 36 -o plot.svg --with-csv") == kept("plot.csv")
    expect read_file("plot.csv") == earlier and read_file("plot.svg") is none
  })
}

test "a file that can't be read is kept, even if it's an earlier result" with scenarios {
  with_crambin(() => {
    write_file("plot.csv", crambin_listing)
    if each(true, false) {
      file_details.chmod("plot.csv", 0o200)  // It can be looked at and written.
    } else {
      scenarios.main_host().edit_disk(disk => { disk.denied = ["plot.csv"] })
    }

    expect run_command("model refs --bins 36 -o plot.svg --with-csv") == kept("plot.csv")
    expect read_file("plot.svg") is none
  })
}

test "a plot of part of a model doesn't cost the whole model its coordinates" with scenarios {
  options = unsmoothed(bins: 36, shares: "100")
  with_files([("model.csv", strained_leucine), ("refs", helix_and_sheet)], () => {
    write_file("part.csv", strained_leucine.lines()[..4].join("\n"))
    expect run_command("part.csv refs {options} -o model.svg --with-csv") == kept("model.csv")
    expect read_file("model.svg") is none
    expect run_command("model.csv refs {options} --csv").stdout == strained_leucine_listing
  })
}

test "whatever fails, the listing is never saved over coordinates" with scenarios {
  with_crambin(() => {
    write_file("plot.csv", crambin)
    result = simulate(() => run_command("model refs --bins 36 -o plot.svg --with-csv"))
    expect result.exit_code != 0 and read_file("plot.csv") == crambin
  })
}
