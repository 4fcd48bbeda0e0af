// The command's warnings about the references.
import server/scenarios
import ./scenes { list_and_draw, unsmoothed, with_inputs }

// The angles of the middle three are about (-63, -42), (-120, 135) and (60, 40).
const helix_sheet_and_left_handed = """
  chain,number,name,n_x,n_y,n_z,ca_x,ca_y,ca_z,c_x,c_y,c_z
  A,1,MET,2.087,-0.913,0.766,3.538,-1.021,0.856,4.155,-1.310,-0.508
  A,2,ALA,3.497,-2.170,-1.279,3.979,-2.533,-2.606,4.008,-1.323,-3.533
  A,3,VAL,2.963,-0.505,-3.462,2.867,0.689,-4.294,2.775,1.950,-3.442
  A,4,ASN,3.540,2.969,-3.817,3.545,4.232,-3.088,3.977,4.030,-1.639
  A,5,LYS,4.971,3.171,-1.437,5.479,2.887,-0.100,6.015,4.151,0.565
  """

const radians_warning =
  "Warning: every reference is within 6.3° of zero, so they may be in radians, not degrees"

const edge_warning = "Warning: the 50% region holds every reference, so there are too few of them, too little smoothing or too few bins to place its edge"

fn sparse_warning(percent: Str, counts: Str) -> Text {
  "Warning: judged by the others alone, {percent} of the references ({counts}) are outliers, so there are too few of them or too little smoothing"
}

// Judges the model above by references that are separated by spaces. Just these warnings have to
// follow the summary.
fn expect_warned(pairs: Str, options: Str, verdicts: [Text; 3], warnings: [Text]) {
  listed = """
    chain,number,name,phi,psi,status,region,reason
    A,1,MET,,,not plotted,,"first in its chain, so it has no phi"
    A,2,ALA,-62.96,-42.00,{verdicts[0]},
    A,3,VAL,-119.96,134.99,{verdicts[1]},
    A,4,ASN,60.03,40.02,{verdicts[2]},
    A,5,LYS,,,not plotted,,"last in its chain, so it has no psi"

    """
  with_inputs(helix_sheet_and_left_handed, "phi,psi\n" + pairs.replace(" ", "\n"), () => {
    result = list_and_draw(options)
    expect result.stdout == listed
    lines = result.stderr.lines().map(line => "{line}")
    expect lines[0].starts_with("5 residues: ") and lines[1..] == warnings
  })
}

test "references in radians are warned of, and aren't converted" with scenarios {
  pairs = "-1.10,-0.73 -1.05,-0.79 -2.09,2.36 1.05,0.70 5.20,6.28"
  outliers: [Text; 3] = ["outlier,", "outlier,", "outlier,"]
  expect_warned(pairs, "--shares 50", outliers, [radians_warning])
  expect_warned("6.304,355", "--shares 50 --bins 36", outliers, [radians_warning, edge_warning])
}

test "with no smoothing, the warning names the smoothing as a cause" with scenarios {
  expect_warned(
    "-63,-42 -120,135 60,40 60,-120",
    "--shares 50 --smoothing 0",
    ["inside,50%", "outlier,", "inside,50%"],
    [edge_warning],
  )
}

test "references are warned of if too many are outliers by the others alone" with scenarios {
  options = unsmoothed(bins: 4, shares: "50,90")
  verdicts: [Text; 3] = ["inside,50%", "inside,90%", "outlier,"]
  too_many = "-63,-42 ".repeat(15) + "-120,135 ".repeat(3) + "60,40 60,40"
  expect_warned(too_many, options, verdicts, [sparse_warning("25.00%", "5 of 20")])

  just_twice = "-63,-42 ".repeat(16) + "-120,135 -120,135 60,40 60,-120"
  expect_warned(just_twice, options, verdicts, [])
}

test "three references are too few for --shares 100" with scenarios {
  expect_warned(
    "-63,-42 -120,135 60,40",
    "--shares 100",
    ["inside,100%", "outlier,", "inside,100%"],
    [sparse_warning("100.00%", "3 of 3")],
  )
}

test "the others count across the edges when a reference is judged" with scenarios {
  pairs = "-63,-42 -60,-45 -66,-40 -62,-38 -58,-41 -65,-46 "
    + "178,178 -178,179 179,-178 -179,-179 177,-179 -120,135 -117,138 -123,131 60,40"
  verdicts: [Text; 3] = ["inside,90%", "inside,90%", "outlier,"]
  expect_warned(pairs, "--shares 90", verdicts, [sparse_warning("26.67%", "4 of 15")])
}
