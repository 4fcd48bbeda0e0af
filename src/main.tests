// These tests run the real main on a simulated machine.
import server/scenarios { CommandResult, check_all_or_nothing, read_file, run_command, write_file }
import ./picture { Picture }

// The first five residues of crambin (PDB entry 1CRN).
const crambin = """
  chain,number,name,n_x,n_y,n_z,ca_x,ca_y,ca_z,c_x,c_y,c_z
  A,1,THR,17.047,14.099,3.625,16.967,12.784,4.338,15.685,12.755,5.133
  A,2,THR,15.115,11.555,5.265,13.856,11.469,6.066,14.164,10.785,7.379
  A,3,CYS,13.488,11.241,8.417,13.660,10.707,9.787,12.269,10.431,10.323
  A,4,CYS,12.019,9.272,10.928,10.646,8.991,11.408,10.654,8.793,12.919
  A,5,PRO,9.561,9.108,13.563,9.448,9.034,15.012,9.288,7.670,15.606
  """

const references = "phi,psi\n-105,145\n-105,145\n-115,155\n"
const summary = """
  5 residues: 3 plotted, including 1 outlier, and 2 not plotted
  Warning: the 90% region holds every reference, so there are too few of them, too little smoothing or too few bins to place its edge

  """

// These angles were checked by a separate calculation, with the arccosine formula.
const table = """
  chain,number,name,phi,psi,status,region,reason
  A,1,THR,,,not plotted,,"first in its chain, so it has no phi"
  A,2,THR,-107.83,144.35,inside,50%,
  A,3,CYS,-131.17,133.29,outlier,,
  A,4,CYS,-118.90,151.20,inside,90%,
  A,5,PRO,,,not plotted,,"last in its chain, so it has no psi"

  """

fn with_tool(scene: fn()) {
  scenarios.run(main, autostart: false, files: [("model", crambin), ("refs", references)], scene)
}

test "a real protein's angles are printed or saved" with scenarios {
  with_tool(() => {
    expect run_command("model refs --bins 36 --csv")
      == CommandResult { stdout: table, stderr: summary }
    expect run_command("model refs --bins 36 --csv -o out") == CommandResult { stderr: summary }
    expect read_file("out") == table
  })
}

test "the shares and the smoothing decide who's an outlier" with scenarios {
  with_tool(() => {
    expect run_command("model refs --bins 36 --shares 60").stderr.contains("2 outliers")
    expect run_command("model refs --bins 36 --shares 99.95,1 --csv").stdout.contains(",99.95%,")
    expect run_command("model refs --bins 36 --smoothing 0").stderr.contains("1 outlier")
  })
}

test "an option that's out of range is refused" with scenarios {
  option = each(
    "--shares 0",
    "--shares 100.01",
    "--shares 99.999",
    "--shares 90,",
    "--bins 0",
    "--bins 1441",
    "--smoothing -1",
    "--smoothing 181",
    "--smoothing nan",
  )
  with_tool(() => {
    result = run_command("model refs {option}")
    expect result.exit_code == 2 and result.stdout == ""
    expect result.stderr.contains(option.cut(' ').0)
  })
}

test "each kind of failure has its own exit code" with scenarios {
  with_tool(() => {
    write_file("bad", "phi,psi\n1,2\n3,x\n")
    expect run_command("model bad")
      == CommandResult { exit_code: 1, stderr: "rama: bad:3: psi isn't a number\n" }
    expect run_command("x refs")
      == CommandResult { exit_code: 2, stderr: "rama: x: no such file or folder\n" }
    expect run_command("model refs --bins 36 -o nowhere/out").exit_code == 3
  })
}

test "an input is never overwritten" with scenarios {
  with_tool(() => {
    expect run_command("model refs -o {each("model", "./refs")}")
      == CommandResult { exit_code: 2, stderr: "rama: --out is one of the input files\n" }
    expect read_file("model") == crambin and read_file("refs") == references
  })
}

test "whatever fails, the saved file is the old one or the new one" with scenarios {
  with_tool(() => {
    write_file("out", "an earlier result")
    check_all_or_nothing("model refs --bins 12 -o out")
  })
}

test "the result is a picture unless a table is asked for" with scenarios {
  with_tool(() => {
    result = run_command("model refs --bins 36 --title 'Crambin & co'")
    expect result.exit_code == 0 and result.stderr == summary
    expect result.stdout.starts_with("<svg ") and result.stdout.ends_with("</svg>\n")
    expect result.stdout.contains(">Crambin &amp; co<")
    expect result.stdout.contains(">Warning: the 90% region")
  })
}

// This made-up model has every fault that a single chain can. Its picture was checked by eye in
// a browser, which covers what the other tests can't see, such as styles and the size of the page.
// If you mean to change the picture, make it again with the same options, and look at it.
const golden_model: Str = embed "golden/model.csv"
const golden_references: Str = embed "golden/references.csv"
const golden_plot: Str = embed "golden/plot.svg"
const golden_table: Str = embed "golden/table.csv"

test "a model with every kind of fault gives the known picture and table" with scenarios {
  with_tool(() => {
    write_file("model", golden_model)
    write_file("refs", golden_references)
    command = "model refs --bins 10 --smoothing 25 --shares 40,65,90"
    expect run_command(command).stdout == golden_plot
    expect run_command("{command} --csv").stdout == golden_table
  })
}

// The angles of the middle three are about (-63, -42), (-120, 135) and (60, 40).
const peptide = """
  chain,number,name,n_x,n_y,n_z,ca_x,ca_y,ca_z,c_x,c_y,c_z
  A,1,MET,2.087,-0.913,0.766,3.538,-1.021,0.856,4.155,-1.310,-0.508
  A,2,ALA,3.497,-2.170,-1.279,3.979,-2.533,-2.606,4.008,-1.323,-3.533
  A,3,VAL,2.963,-0.505,-3.462,2.867,0.689,-4.294,2.775,1.950,-3.442
  A,4,ASN,3.540,2.969,-3.817,3.545,4.232,-3.088,3.977,4.030,-1.639
  A,5,LYS,4.971,3.171,-1.437,5.479,2.887,-0.100,6.015,4.151,0.565
  """

// Runs the command on the peptide, with references that are separated by spaces. Just these
// warnings have to follow the summary, and the picture has to show the same ones.
fn expect_warned(pairs: Str, options: Str, verdicts: [Text; 3], warnings: [Text]) {
  write_file("model", peptide)
  write_file("refs", "phi,psi\n" + pairs.replace(" ", "\n"))
  listed = run_command("model refs --csv {options}")
  expect listed.exit_code == 0
  expect listed.stdout == """
    chain,number,name,phi,psi,status,region,reason
    A,1,MET,,,not plotted,,"first in its chain, so it has no phi"
    A,2,ALA,-62.96,-42.00,{verdicts[0]},
    A,3,VAL,-119.96,134.99,{verdicts[1]},
    A,4,ASN,60.03,40.02,{verdicts[2]},
    A,5,LYS,,,not plotted,,"last in its chain, so it has no psi"

    """
  lines = listed.stderr.lines().map(line => "{line}")
  expect lines[0].starts_with("5 residues: ") and lines[1..] == warnings

  drawn = run_command("model refs {options}")
  expect drawn.exit_code == 0 and drawn.stderr == listed.stderr
  expect Picture(drawn.stdout).warnings().map(line => line.text) == warnings
}

const radians_warning =
  "Warning: every reference is within 6.3° of zero, so they may be in radians, not degrees"

const edge_warning = "Warning: the 50% region holds every reference, so there are too few of them, too little smoothing or too few bins to place its edge"

test "references in radians are warned of, and aren't converted" with scenarios {
  with_tool(() => {
    pairs = "-1.10,-0.73 -1.05,-0.79 -2.09,2.36 1.05,0.70 5.20,6.28"
    outliers: [Text; 3] = ["outlier,", "outlier,", "outlier,"]
    expect_warned(pairs, "--shares 50", outliers, [radians_warning])
    expect_warned("6.304,355", "--shares 50 --bins 36", outliers, [radians_warning, edge_warning])
  })
}

test "with no smoothing, the warning names the smoothing as a cause" with scenarios {
  with_tool(
    () => expect_warned(
      "-63,-42 -120,135 60,40 60,-120",
      "--shares 50 --smoothing 0",
      ["inside,50%", "outlier,", "inside,50%"],
      [edge_warning],
    )
  )
}

fn sparse_warning(percent: Str, counts: Str) -> Text {
  "Warning: judged by the others alone, {percent} of the references ({counts}) are outliers, so there are too few of them or too little smoothing"
}

test "references are warned of if too many are outliers by the others alone" with scenarios {
  options = "--shares 50,90 --smoothing 0 --bins 4"
  verdicts: [Text; 3] = ["inside,50%", "inside,90%", "outlier,"]
  with_tool(() => {
    too_many = "-63,-42 ".repeat(15) + "-120,135 ".repeat(3) + "60,40 60,40"
    expect_warned(too_many, options, verdicts, [sparse_warning("25.00%", "5 of 20")])

    just_twice = "-63,-42 ".repeat(16) + "-120,135 -120,135 60,40 60,-120"
    expect_warned(just_twice, options, verdicts, [])
  })
}

test "three references are too few for --shares 100" with scenarios {
  with_tool(
    () => expect_warned(
      "-63,-42 -120,135 60,40",
      "--shares 100",
      ["inside,100%", "outlier,", "inside,100%"],
      [sparse_warning("100.00%", "3 of 3")],
    )
  )
}

test "the others count across the edges when a reference is judged" with scenarios {
  pairs = "-63,-42 -60,-45 -66,-40 -62,-38 -58,-41 -65,-46 "
    + "178,178 -178,179 179,-178 -179,-179 177,-179 -120,135 -117,138 -123,131 60,40"
  verdicts: [Text; 3] = ["inside,90%", "inside,90%", "outlier,"]
  with_tool(() => {
    expect_warned(pairs, "--shares 90", verdicts, [sparse_warning("26.67%", "4 of 15")])
  })
}

test "bonds that are only just refused are listed with lengths that are refused" with scenarios {
  model = """
    chain,number,name,n_x,n_y,n_z,ca_x,ca_y,ca_z,c_x,c_y,c_z
    A,1,ALA,2.087,-0.913,0.766,3.538,-1.021,0.856,4.149,-1.383,-0.493
    A,2,ALA,3.507,-2.310,-1.198,3.986,-2.747,-2.504,3.971,-1.600,-3.509
    A,3,ALA,2.362,-0.406,-3.464,2.224,0.727,-4.372,3.321,1.760,-4.137
    A,4,ALA,3.617,2.022,-2.868,4.646,2.990,-2.505,6.017,2.549,-3.006
    A,5,ALA,6.235,1.582,-2.898,7.513,1.032,-3.335,7.686,1.170,-4.844
    A,6,ALA,6.616,0.901,-5.584,6.647,0.995,-7.039,6.924,2.424,-7.493
    """
  listed = """
    chain,number,name,phi,psi,status,region,reason
    A,1,ALA,,,not plotted,,"first in its chain, so it has no phi"
    A,2,ALA,,,not plotted,,chain break: its C and the next N are 2.01 Å apart
    A,3,ALA,,,not plotted,,chain break: the previous C and its N are 2.01 Å apart
    A,4,ALA,,,not plotted,,too close for a bond: its C and the next N are 0.99 Å apart
    A,5,ALA,,,not plotted,,too close for a bond: the previous C and its N are 0.99 Å apart
    A,6,ALA,,,not plotted,,"last in its chain, so it has no psi"

    """
  with_tool(() => {
    write_file("model", model)
    write_file("refs", "phi,psi\n" + "-63,-42\n".repeat(16) + "-120,135\n-120,135\n60,40\n60,-120")
    expect run_command("model refs --csv --shares 50,90 --smoothing 0 --bins 4") == CommandResult {
      stdout: listed,
      stderr: "6 residues: 0 plotted, including 0 outliers, and 6 not plotted\n",
    }
  })
}

const with_glycines = """
  chain,number,name,n_x,n_y,n_z,ca_x,ca_y,ca_z,c_x,c_y,c_z
  A,1,MET,2.087,-0.913,0.766,3.538,-1.021,0.856,4.149,-1.383,-0.493
  A,2,SER,3.507,-2.310,-1.198,3.936,-2.685,-2.539,3.901,-1.490,-3.485
  A,3,LYS,2.988,-0.560,-3.222,2.776,0.578,-4.107,3.025,1.896,-3.381
  A,4,GLY,3.747,2.800,-4.035,4.020,4.116,-3.471,4.981,4.021,-2.290
  A,5,GLY,5.715,2.915,-2.218,6.761,2.754,-1.216,7.867,3.788,-1.401
  A,6,ALA,8.247,4.022,-2.653,9.279,5.002,-2.970,8.848,6.407,-2.562
  """

const earlier_results = """
  chain,number,name,phi,psi,status,region,reason,class,omega
  A,1,MET,,,not plotted,,"first in its chain, so it has no phi",,
  A,2,ALA,-62.99,-42.00,inside,50%,,general,177.01
  A,3,ALA,-63.00,-42.00,inside,50%,,general,177.01
  A,4,ALA,-63.04,-41.97,inside,50%,,general,177.04
  A,5,ALA,-63.04,-41.94,inside,50%,,general,177.00
  A,6,LEU,-120.03,135.07,inside,90%,,general,-176.03
  A,7,GLY,59.92,35.04,not plotted,,there are no glycine references,glycine,175.03
  A,8,GLY,60.00,34.99,not plotted,,there are no glycine references,glycine,178.00
  A,9,ALA,,,not plotted,,"last in its chain, so it has no psi",,
  """

test "earlier results serve as references, and their classes are ignored" with scenarios {
  with_tool(() => {
    write_file("model", with_glycines)
    write_file("refs", earlier_results.replace("glycine", "coil"))
    result = run_command("model refs --csv --shares 80 --smoothing 0 --bins 4")
    expect result.exit_code == 0
    expect result.stdout == """
      chain,number,name,phi,psi,status,region,reason
      A,1,MET,,,not plotted,,"first in its chain, so it has no phi"
      A,2,SER,-59.98,-29.99,inside,80%,
      A,3,LYS,-119.97,134.98,outlier,,
      A,4,GLY,70.03,19.96,inside,80%,
      A,5,GLY,-62.97,-42.02,inside,80%,
      A,6,ALA,,,not plotted,,"last in its chain, so it has no psi"

      """
  })
}
