// These tests run the real main on a simulated machine.
import file_details
import server/scenarios { CommandResult, check_all_or_nothing, read_file, run_command, write_file }
import ./picture { Picture }

// The first five residues of crambin (PDB entry 1CRN).
const crambin = """
  chain,number,name,n_x,n_y,n_z,ca_x,ca_y,ca_z,c_x,c_y,c_z
  A,1,THR,17.047,14.099,3.625,16.967,12.784,4.338,15.685,12.755,5.133
  A,2,THR,15.115,11.555,5.265,13.856,11.469,6.066,14.164,10.785,7.379
  A,3,CYS,13.488,11.241,8.417,13.660,10.707,9.787,12.269,10.431,10.323
  A,4,CYS,12.019,9.272,10.928,10.646,8.991,11.408,10.654,8.793,12.919
  A,5,PRO,9.561,9.108,13.563,9.448,9.034,15.012,9.288,7.670,15.606
  """

const crambin_references = "phi,psi\n-105,145\n-105,145\n-115,155\n"

// What the command says of them with `--bins 36`.
const crambin_messages = """
  5 residues: 3 plotted, including 1 outlier, and 2 not plotted
  Warning: the 90% region holds every reference, so there are too few of them, too little smoothing or too few bins to place its edge

  """

// These angles were checked by a separate calculation, with the arccosine formula.
const crambin_listing = """
  chain,number,name,phi,psi,status,region,reason
  A,1,THR,,,not plotted,,"first in its chain, so it has no phi"
  A,2,THR,-107.83,144.35,inside,50%,
  A,3,CYS,-131.17,133.29,outlier,,
  A,4,CYS,-118.90,151.20,inside,90%,
  A,5,PRO,,,not plotted,,"last in its chain, so it has no psi"

  """

// Runs the scene on a machine that has just these files.
fn with_files(files: [(Str, [u8])], scene: fn()) {
  scenarios.run(main, autostart: false, files: files, scene)
}

// The inputs are the files "model" and "refs".
fn with_inputs(model: Str, references: Str, scene: fn()) {
  with_files([("model", model), ("refs", references)], scene)
}

fn with_crambin(scene: fn()) { with_inputs(crambin, crambin_references, scene) }

// With these options, each reference counts only in its own cell, so verdicts can be found by hand.
fn unsmoothed(bins: Int, shares: Str) -> Text { "--smoothing 0 --bins {bins} --shares {shares}" }

// Makes the listing and then the picture, and returns the first run. Both have to succeed with the
// same messages, and the picture has to show them all in order, with the warnings below the plot.
fn list_and_draw(options: Str) -> CommandResult {
  listed = run_command("model refs --csv {options}")
  drawn = run_command("model refs {options}")
  expect listed.exit_code == 0 and drawn.exit_code == 0 and drawn.stderr == listed.stderr

  seen = Picture(drawn.stdout)
  notes = seen.tags.filter(tag => tag.get("class") == "note" and tag.group is "" | "lists")
  expect notes.map(note => "{note.text}\n").join("") == listed.stderr
  expect seen.warnings() == notes.filter(note => note.text.starts_with("Warning"))
  listed
}

test "a real protein's angles are printed or saved" with scenarios {
  with_crambin(() => {
    expect run_command("model refs --bins 36 --csv")
      == CommandResult { stdout: crambin_listing, stderr: crambin_messages }
    expect run_command("model refs --bins 36 --csv -o out")
      == CommandResult { stderr: crambin_messages }
    expect read_file("out") == crambin_listing
  })
}

test "the shares and the smoothing decide who's an outlier" with scenarios {
  with_crambin(() => {
    expect run_command("model refs --bins 36 --shares 60").stderr.contains("2 outliers")
    expect run_command("model refs --bins 36 --shares 99.95,1 --csv").stdout.contains(",99.95%,")
    expect run_command("model refs --bins 36 --smoothing 0").stderr.contains("1 outlier")
  })
}

test "an option that's out of range is refused" with scenarios {
  option = each(
    "--shares 0",
    "--shares 100.01",
    "--shares 99.999",
    "--shares 90,",
    "--bins 0",
    "--bins 1441",
    "--smoothing -1",
    "--smoothing 181",
    "--smoothing nan",
  )
  with_crambin(() => {
    result = run_command("model refs {option}")
    expect result.exit_code == 2 and result.stdout == ""
    expect result.stderr.contains(option.cut(' ').0)
  })
}

test "each kind of failure has its own exit code" with scenarios {
  with_crambin(() => {
    write_file("bad", "phi,psi\n1,2\n3,x\n")
    expect run_command("model bad")
      == CommandResult { exit_code: 1, stderr: "rama: bad:3: psi isn't a number\n" }
    expect run_command("x refs")
      == CommandResult { exit_code: 2, stderr: "rama: x: no such file or folder\n" }
    expect run_command("model refs --bins 36 -o nowhere/out").exit_code == 3
  })
}

test "an input is never overwritten" with scenarios {
  with_crambin(() => {
    expect run_command("model refs -o {each("model", "./refs")}")
      == CommandResult { exit_code: 2, stderr: "rama: --out is one of the input files\n" }
    expect read_file("model") == crambin and read_file("refs") == crambin_references
  })
}

test "whatever fails, the saved file is the old one or the new one" with scenarios {
  with_crambin(() => {
    write_file("out", "an earlier result")
    check_all_or_nothing("model refs --bins 12 -o out")
  })
}

test "the result is a picture unless a table is asked for" with scenarios {
  with_crambin(() => {
    result = run_command("model refs --bins 36 --title 'Crambin & co'")
    expect result.exit_code == 0 and result.stderr == crambin_messages
    expect result.stdout.starts_with("<svg ") and result.stdout.ends_with("</svg>\n")
    expect result.stdout.contains(">Crambin &amp; co<")
    expect result.stdout.contains(">Warning: the 90% region")
  })
}

// This made-up model has every fault that a single chain can. Its picture was checked by eye in
// a browser, which covers what the other tests can't see, such as styles and the size of the page.
// If you mean to change the picture, make it again with the same options, and look at it.
const golden_model: Str = embed "golden/model.csv"
const golden_references: Str = embed "golden/references.csv"
const golden_plot: Str = embed "golden/plot.svg"
const golden_table: Str = embed "golden/table.csv"

test "a model with every kind of fault gives the known picture and table" with scenarios {
  with_inputs(golden_model, golden_references, () => {
    command = "model refs --bins 10 --smoothing 25 --shares 40,65,90"
    expect run_command(command).stdout == golden_plot
    expect run_command("{command} --csv").stdout == golden_table
  })
}

// The angles of the middle three are about (-63, -42), (-120, 135) and (60, 40).
const helix_sheet_and_left_handed = """
  chain,number,name,n_x,n_y,n_z,ca_x,ca_y,ca_z,c_x,c_y,c_z
  A,1,MET,2.087,-0.913,0.766,3.538,-1.021,0.856,4.155,-1.310,-0.508
  A,2,ALA,3.497,-2.170,-1.279,3.979,-2.533,-2.606,4.008,-1.323,-3.533
  A,3,VAL,2.963,-0.505,-3.462,2.867,0.689,-4.294,2.775,1.950,-3.442
  A,4,ASN,3.540,2.969,-3.817,3.545,4.232,-3.088,3.977,4.030,-1.639
  A,5,LYS,4.971,3.171,-1.437,5.479,2.887,-0.100,6.015,4.151,0.565
  """

// Judges that model by references that are separated by spaces. Just these warnings have to follow
// the summary.
fn expect_warned(pairs: Str, options: Str, verdicts: [Text; 3], warnings: [Text]) {
  listed = """
    chain,number,name,phi,psi,status,region,reason
    A,1,MET,,,not plotted,,"first in its chain, so it has no phi"
    A,2,ALA,-62.96,-42.00,{verdicts[0]},
    A,3,VAL,-119.96,134.99,{verdicts[1]},
    A,4,ASN,60.03,40.02,{verdicts[2]},
    A,5,LYS,,,not plotted,,"last in its chain, so it has no psi"

    """
  with_inputs(helix_sheet_and_left_handed, "phi,psi\n" + pairs.replace(" ", "\n"), () => {
    result = list_and_draw(options)
    expect result.stdout == listed
    lines = result.stderr.lines().map(line => "{line}")
    expect lines[0].starts_with("5 residues: ") and lines[1..] == warnings
  })
}

const radians_warning =
  "Warning: every reference is within 6.3° of zero, so they may be in radians, not degrees"

const edge_warning = "Warning: the 50% region holds every reference, so there are too few of them, too little smoothing or too few bins to place its edge"

test "references in radians are warned of, and aren't converted" with scenarios {
  pairs = "-1.10,-0.73 -1.05,-0.79 -2.09,2.36 1.05,0.70 5.20,6.28"
  outliers: [Text; 3] = ["outlier,", "outlier,", "outlier,"]
  expect_warned(pairs, "--shares 50", outliers, [radians_warning])
  expect_warned("6.304,355", "--shares 50 --bins 36", outliers, [radians_warning, edge_warning])
}

test "with no smoothing, the warning names the smoothing as a cause" with scenarios {
  expect_warned(
    "-63,-42 -120,135 60,40 60,-120",
    "--shares 50 --smoothing 0",
    ["inside,50%", "outlier,", "inside,50%"],
    [edge_warning],
  )
}

fn sparse_warning(percent: Str, counts: Str) -> Text {
  "Warning: judged by the others alone, {percent} of the references ({counts}) are outliers, so there are too few of them or too little smoothing"
}

test "references are warned of if too many are outliers by the others alone" with scenarios {
  options = unsmoothed(bins: 4, shares: "50,90")
  verdicts: [Text; 3] = ["inside,50%", "inside,90%", "outlier,"]
  too_many = "-63,-42 ".repeat(15) + "-120,135 ".repeat(3) + "60,40 60,40"
  expect_warned(too_many, options, verdicts, [sparse_warning("25.00%", "5 of 20")])

  just_twice = "-63,-42 ".repeat(16) + "-120,135 -120,135 60,40 60,-120"
  expect_warned(just_twice, options, verdicts, [])
}

test "three references are too few for --shares 100" with scenarios {
  expect_warned(
    "-63,-42 -120,135 60,40",
    "--shares 100",
    ["inside,100%", "outlier,", "inside,100%"],
    [sparse_warning("100.00%", "3 of 3")],
  )
}

test "the others count across the edges when a reference is judged" with scenarios {
  pairs = "-63,-42 -60,-45 -66,-40 -62,-38 -58,-41 -65,-46 "
    + "178,178 -178,179 179,-178 -179,-179 177,-179 -120,135 -117,138 -123,131 60,40"
  verdicts: [Text; 3] = ["inside,90%", "inside,90%", "outlier,"]
  expect_warned(pairs, "--shares 90", verdicts, [sparse_warning("26.67%", "4 of 15")])
}

test "bonds that are only just refused are listed with lengths that are refused" with scenarios {
  model = """
    chain,number,name,n_x,n_y,n_z,ca_x,ca_y,ca_z,c_x,c_y,c_z
    A,1,ALA,2.087,-0.913,0.766,3.538,-1.021,0.856,4.149,-1.383,-0.493
    A,2,ALA,3.507,-2.310,-1.198,3.986,-2.747,-2.504,3.971,-1.600,-3.509
    A,3,ALA,2.362,-0.406,-3.464,2.224,0.727,-4.372,3.321,1.760,-4.137
    A,4,ALA,3.617,2.022,-2.868,4.646,2.990,-2.505,6.017,2.549,-3.006
    A,5,ALA,6.235,1.582,-2.898,7.513,1.032,-3.335,7.686,1.170,-4.844
    A,6,ALA,6.616,0.901,-5.584,6.647,0.995,-7.039,6.924,2.424,-7.493
    """
  listed = """
    chain,number,name,phi,psi,status,region,reason
    A,1,ALA,,,not plotted,,"first in its chain, so it has no phi"
    A,2,ALA,,,not plotted,,chain break: its C and the next N are 2.01 Å apart
    A,3,ALA,,,not plotted,,chain break: the previous C and its N are 2.01 Å apart
    A,4,ALA,,,not plotted,,too close for a bond: its C and the next N are 0.99 Å apart
    A,5,ALA,,,not plotted,,too close for a bond: the previous C and its N are 0.99 Å apart
    A,6,ALA,,,not plotted,,"last in its chain, so it has no psi"

    """
  references = "phi,psi\n" + "-63,-42\n".repeat(16) + "-120,135\n-120,135\n60,40\n60,-120"
  options = unsmoothed(bins: 4, shares: "50,90")
  with_inputs(model, references, () => {
    expect run_command("model refs --csv {options}") == CommandResult {
      stdout: listed,
      stderr: "6 residues: 0 plotted, including 0 outliers, and 6 not plotted\n",
    }
  })
}

const with_glycines = """
  chain,number,name,n_x,n_y,n_z,ca_x,ca_y,ca_z,c_x,c_y,c_z
  A,1,MET,2.087,-0.913,0.766,3.538,-1.021,0.856,4.149,-1.383,-0.493
  A,2,SER,3.507,-2.310,-1.198,3.936,-2.685,-2.539,3.901,-1.490,-3.485
  A,3,LYS,2.988,-0.560,-3.222,2.776,0.578,-4.107,3.025,1.896,-3.381
  A,4,GLY,3.747,2.800,-4.035,4.020,4.116,-3.471,4.981,4.021,-2.290
  A,5,GLY,5.715,2.915,-2.218,6.761,2.754,-1.216,7.867,3.788,-1.401
  A,6,ALA,8.247,4.022,-2.653,9.279,5.002,-2.970,8.848,6.407,-2.562
  """

const earlier_results = """
  chain,number,name,phi,psi,status,region,reason,class,omega
  A,1,MET,,,not plotted,,"first in its chain, so it has no phi",,
  A,2,ALA,-62.99,-42.00,inside,50%,,general,177.01
  A,3,ALA,-63.00,-42.00,inside,50%,,general,177.01
  A,4,ALA,-63.04,-41.97,inside,50%,,general,177.04
  A,5,ALA,-63.04,-41.94,inside,50%,,general,177.00
  A,6,LEU,-120.03,135.07,inside,90%,,general,-176.03
  A,7,GLY,59.92,35.04,not plotted,,there are no glycine references,glycine,175.03
  A,8,GLY,60.00,34.99,not plotted,,there are no glycine references,glycine,178.00
  A,9,ALA,,,not plotted,,"last in its chain, so it has no psi",,
  """

test "earlier results serve as references, and their classes are ignored" with scenarios {
  with_inputs(with_glycines, earlier_results.replace("glycine", "coil"), () => {
    result = run_command("model refs --csv {unsmoothed(bins: 4, shares: "80")}")
    expect result.exit_code == 0
    expect result.stdout == """
      chain,number,name,phi,psi,status,region,reason
      A,1,MET,,,not plotted,,"first in its chain, so it has no phi"
      A,2,SER,-59.98,-29.99,inside,80%,
      A,3,LYS,-119.97,134.98,outlier,,
      A,4,GLY,70.03,19.96,inside,80%,
      A,5,GLY,-62.97,-42.02,inside,80%,
      A,6,ALA,,,not plotted,,"last in its chain, so it has no psi"

      """
  })
}

fn twenty_references(class: Str, commonest: Str, common: Str) -> Text {
  counts = [(commonest, 10), (common, 7), ("-120,-120", 2), ("120,-120", 1)]
  counts.map(((pair, count)) => "{pair},{class}\n".repeat(count)).join("")
}

const six_classes: Text = "phi,psi,class\n"
  + twenty_references("general", "-63,-42", "-120,135").repeat(2)
  + twenty_references("glycine", "100,170", "60,35")
  + twenty_references("ile-val", "-120,135", "-63,-42")
  + twenty_references("pre-proline", "-65,145", "-120,135")
  + twenty_references("trans-proline", "-65,145", "-63,-42")
  + twenty_references("cis-proline", "-65,145", "-95,5")

test "each of the six classes is judged by its own references" with scenarios {
  model = """
    chain,number,name,n_x,n_y,n_z,ca_x,ca_y,ca_z,c_x,c_y,c_z
    A,1,MET,2.087,-0.913,0.766,3.538,-1.021,0.856,4.149,-1.383,-0.493
    A,2,ALA,3.507,-2.310,-1.198,3.936,-2.685,-2.539,3.831,-1.508,-3.502
    A,3,GLY,2.739,-0.758,-3.395,2.463,0.332,-4.323,2.354,-0.179,-5.756
    A,4,LEU,1.812,-1.382,-5.910,1.610,-1.968,-7.230,2.933,-2.121,-7.973
    A,5,VAL,3.993,-2.422,-7.230,5.288,-2.722,-7.828,5.217,-3.973,-8.698
    A,6,ILE,4.517,-4.990,-8.206,4.424,-6.266,-8.907,2.977,-6.603,-9.249
    A,7,SER,2.754,-7.052,-10.479,1.452,-7.571,-10.881,1.084,-8.816,-10.080
    A,8,PRO,2.061,-9.695,-9.880,1.809,-10.992,-9.263,1.305,-10.834,-7.833
    A,9,TYR,1.913,-9.911,-7.095,1.458,-9.584,-5.749,0.063,-8.967,-5.772
    A,10,PRO,-0.730,-9.271,-4.751,-0.249,-10.039,-3.609,0.182,-11.441,-4.029
    A,11,GLY,-0.609,-12.062,-4.897,-0.278,-13.379,-5.429,-1.051,-14.476,-4.705
    A,12,LYS,-0.985,-15.691,-5.240,-1.713,-16.819,-4.670,-0.760,-17.932,-4.248
    A,13,ALA,-0.985,-18.476,-3.056,-0.161,-19.564,-2.542,-0.277,-20.805,-3.420
    """
  listed = """
    chain,number,name,phi,psi,status,region,reason,class,omega
    A,1,MET,,,not plotted,,"first in its chain, so it has no phi",,
    A,2,ALA,-62.97,-42.02,inside,50%,,general,175.99
    A,3,GLY,60.04,35.00,inside,90%,,glycine,-175.03
    A,4,LEU,60.03,34.98,outlier,,,general,177.98
    A,5,VAL,-62.98,-42.02,inside,90%,,ile-val,174.00
    A,6,ILE,-119.95,135.02,inside,50%,,ile-val,-176.98
    A,7,SER,-63.04,-42.01,outlier,,,pre-proline,172.01
    A,8,PRO,-63.00,-41.99,inside,90%,,trans-proline,-173.01
    A,9,TYR,-64.91,144.97,inside,50%,,pre-proline,174.96
    A,10,PRO,-62.99,-42.02,outlier,,,cis-proline,5.98
    A,11,GLY,100.02,170.01,inside,50%,,glycine,176.99
    A,12,LYS,-120.05,135.03,inside,90%,,general,-178.01
    A,13,ALA,,,not plotted,,"last in its chain, so it has no psi",,

    """
  with_inputs(model, six_classes, () => {
    result = list_and_draw("--classes {unsmoothed(bins: 4, shares: "50,90")}")
    expect result.stdout == listed
    expect result.stderr.contains("\nWithin 90%: 72.73% of the plotted residues (8 of 11)\n")
  })
}

test "a residue takes the first class that fits, in any letter case" with scenarios {
  model = """
    chain,number,name,n_x,n_y,n_z,ca_x,ca_y,ca_z,c_x,c_y,c_z
    A,1,ALA,2.087,-0.913,0.766,3.538,-1.021,0.856,4.149,-1.383,-0.493
    A,2,GLY,3.507,-2.310,-1.198,3.936,-2.685,-2.539,4.745,-3.978,-2.518
    A,3,PRO,5.011,-4.524,-3.700,5.681,-5.813,-3.816,7.106,-5.745,-3.278
    A,4,pro,7.555,-6.836,-2.666,8.914,-6.916,-2.144,9.943,-6.806,-3.265
    A,5,V,9.672,-7.478,-4.379,10.504,-7.355,-5.569,9.697,-6.835,-6.755
    A,6,P,10.269,-5.878,-7.479,11.511,-5.239,-7.060,11.318,-4.453,-5.768
    A,7,i,12.348,-4.443,-4.928,12.361,-3.594,-3.742,13.533,-2.619,-3.776
    A,8,g,13.259,-1.361,-3.445,14.250,-0.300,-3.580,14.707,-0.153,-5.028
    A,9,MSE,13.784,-0.369,-5.959,12.395,-0.642,-5.612,11.953,-2.005,-6.134
    A,10,Val,11.266,-2.764,-5.287,10.694,-4.042,-5.694,9.178,-4.046,-5.523
    A,11,PRO,8.475,-4.549,-6.532,7.024,-4.671,-6.469,6.600,-5.661,-5.390
    """
  listed = """
    chain,number,name,phi,psi,status,region,reason,class,omega
    A,1,ALA,,,not plotted,,"first in its chain, so it has no phi",,
    A,2,GLY,99.99,169.95,inside,50%,,glycine,175.99
    A,3,PRO,-64.95,144.97,inside,50%,,trans-proline,-174.99
    A,4,pro,-63.07,-41.92,inside,90%,,trans-proline,178.04
    A,5,V,-120.04,135.00,inside,90%,,pre-proline,173.97
    A,6,P,-65.03,145.00,inside,50%,,cis-proline,-7.97
    A,7,i,-120.00,135.04,inside,50%,,ile-val,172.02
    A,8,g,59.98,35.02,inside,90%,,glycine,-173.01
    A,9,MSE,-119.97,135.02,inside,90%,,general,3.98
    A,10,Val,-120.03,135.03,inside,90%,,pre-proline,175.04
    A,11,PRO,,,not plotted,,"last in its chain, so it has no psi",,

    """
  respelled = six_classes.replace("glycine", "Glycine").replace("ile-val", " ILE-VAL ")
  with_inputs(model, respelled, () => {
    result = list_and_draw("--classes {unsmoothed(bins: 4, shares: "50,90")}")
    expect result.stdout == listed
    expect result.stderr.contains("\nOutliers: 0.00% of the plotted residues (0 of 9)\n")
  })
}

test "a proline is trans from 90 degrees on, and without omega" with scenarios {
  model = """
    chain,number,name,n_x,n_y,n_z,ca_x,ca_y,ca_z,c_x,c_y,c_z
    A,1,ALA,2.087,-0.913,0.766,3.538,-1.021,0.856,4.145,-1.431,-0.481
    A,2,PRO,5.323,-0.894,-0.781,6.576,-1.536,-0.401,6.733,-1.584,1.115
    A,3,PRO,6.357,-0.496,1.779,4.993,-0.329,2.266,4.002,-0.238,1.111
    A,4,PRO,4.362,0.531,0.089,4.027,1.950,0.042,2.519,2.157,-0.045
    A,5,PRO,1.856,1.322,-0.838,1.635,1.617,-2.249,0.743,2.842,-2.423
    A,6,ALA,-0.302,2.927,-1.607,,,,-1.183,4.763,-0.224
    A,7,PRO,-1.074,6.087,-0.213,-1.015,6.861,-1.447,0.223,6.506,-2.262
    A,8,ALA,1.353,6.354,-1.578,2.079,7.210,-2.837,3.089,4.610,-1.605
    A,9,PRO,3.488,3.672,-2.459,3.503,3.904,-3.898,2.097,4.159,-4.431
    A,10,ALA,1.135,3.381,-3.944,-0.258,3.550,-4.338,-0.790,4.915,-3.915
    """
  listed = """
    chain,number,name,phi,psi,status,region,reason,class,omega
    A,1,ALA,,,not plotted,,"first in its chain, so it has no phi",,
    A,2,PRO,-64.98,-40.82,outlier,,,cis-proline,89.99
    A,3,PRO,-64.95,-43.81,inside,90%,,trans-proline,90.00
    A,4,PRO,-65.00,-40.38,outlier,,,cis-proline,-89.99
    A,5,PRO,-65.02,-42.02,inside,90%,,trans-proline,-90.00
    A,6,ALA,,,not plotted,,missing CA,,
    A,7,PRO,-63.01,-41.98,inside,90%,,trans-proline,
    A,8,ALA,,,not plotted,,chain break: its CA and C are 3.05 Å apart,,
    A,9,PRO,-63.00,-41.97,inside,90%,,trans-proline,
    A,10,ALA,,,not plotted,,"last in its chain, so it has no psi",,

    """
  with_inputs(model, six_classes, () => {
    result = list_and_draw("--classes {unsmoothed(bins: 4, shares: "50,90")}")
    expect result.stdout == listed
    expect result.stderr.contains("\nOutliers: 33.33% of the plotted residues (2 of 6)\n")
  })
}

test "a residue whose class has no references keeps its angles" with scenarios {
  model = """
    chain,number,name,n_x,n_y,n_z,ca_x,ca_y,ca_z,c_x,c_y,c_z
    A,1,ALA,2.087,-0.913,0.766,3.538,-1.021,0.856,4.149,-1.383,-0.493
    A,2,GLY,3.507,-2.310,-1.198,3.936,-2.685,-2.539,5.023,-3.754,-2.492
    A,3,ASN,5.496,-4.163,-3.665,6.458,-5.254,-3.765,5.756,-6.608,-3.796
    A,4,GLY,6.537,-7.670,-3.958,5.997,-9.025,-3.963,5.354,-9.366,-2.623
    A,5,ALA,6.008,-8.963,-1.538,5.441,-9.110,-0.203,4.155,-8.304,-0.058
    A,6,VAL,4.158,-7.090,-0.599,3.016,-6.193,-0.476,2.455,-5.823,-1.845
    A,7,THR,1.132,-5.867,-1.968,0.458,-5.374,-3.163,-0.511,-4.246,-2.824
    A,8,PRO,-0.478,-3.185,-3.623,0.505,-3.061,-4.693,1.920,-2.960,-4.132
    A,9,ALA,2.878,-3.538,-4.849,4.276,-3.495,-4.435,4.800,-2.063,-4.409
    """
  listed = """
    chain,number,name,phi,psi,status,region,reason,class,omega
    A,1,ALA,,,not plotted,,"first in its chain, so it has no phi",,
    A,2,GLY,85.53,-179.49,inside,50%,,glycine,175.99
    A,3,ASN,85.45,176.53,outlier,,,general,-175.00
    A,4,GLY,-62.54,-41.56,outlier,,,glycine,178.04
    A,5,ALA,-62.42,-41.55,inside,50%,,general,173.98
    A,6,VAL,-119.95,135.04,not plotted,,there are no ile-val references,ile-val,-177.02
    A,7,THR,-120.05,135.03,not plotted,,there are no pre-proline references,pre-proline,171.96
    A,8,PRO,-65.01,145.00,not plotted,,there are no cis-proline references,cis-proline,-4.94
    A,9,ALA,,,not plotted,,"last in its chain, so it has no psi",,

    """
  two_classes = "phi,psi,class\n"
    + "-63,-42,general\n85,176,glycine\n".repeat(4)
    + "-70,-30,general\n90,-178,glycine\n".repeat(3)
    + "-55,-50,general\n75,168,glycine\n".repeat(2)
    + "-90,0,general\n120,140,glycine\n"
  with_inputs(model, two_classes, () => {
    result = list_and_draw("--classes --shares 50,90")
    expect result.stdout == listed
    expect result.stderr.contains("\nWithin 90%: 50.00% of the plotted residues (2 of 4)\n")
  })
}

test "earlier results serve as references for their classes" with scenarios {
  listed = """
    chain,number,name,phi,psi,status,region,reason,class,omega
    A,1,MET,,,not plotted,,"first in its chain, so it has no phi",,
    A,2,SER,-59.98,-29.99,inside,80%,,general,175.99
    A,3,LYS,-119.97,134.98,outlier,,,general,-175.00
    A,4,GLY,70.03,19.96,inside,80%,,glycine,177.97
    A,5,GLY,-62.97,-42.02,outlier,,,glycine,174.01
    A,6,ALA,,,not plotted,,"last in its chain, so it has no psi",,

    """
  with_inputs(with_glycines, earlier_results, () => {
    result = list_and_draw("--classes {unsmoothed(bins: 4, shares: "80")}")
    expect result.stdout == listed
    expect result.stderr == """
      6 residues: 4 plotted, including 2 outliers, and 2 not plotted
      Within 80%: 50.00% of the plotted residues (2 of 4)
      Outliers: 50.00% of the plotted residues (2 of 4)
      Warning (general): judged by the others alone, 100.00% of the references (5 of 5) are outliers, so there are too few of them or too little smoothing
      Warning (glycine): the 80% region holds every reference, so there are too few of them, too little smoothing or too few bins to place its edge

      """
  })
}

test "with --classes, references without a known class are refused" with scenarios {
  (text, message) = each(
    ("phi,psi,class\n-63,-42,general\n,,\n-65,145,proline\n", "refs:4: class must be one of "),
    ("phi,psi\n-63,-42\n", "refs:1: the header lacks class\n"),
  )
  with_inputs(with_glycines, text, () => {
    result = run_command("model refs --csv --classes")
    expect result.exit_code == 1 and result.stdout == ""
    expect result.stderr.starts_with("rama: {message}")
  })
}

// Two rounds of one model's refinement.
const first_round = """
  chain,number,name,n_x,n_y,n_z,ca_x,ca_y,ca_z,c_x,c_y,c_z
  A,1,MET,2.087,-0.913,0.766,3.538,-1.021,0.856,4.145,-1.431,-0.481
  A,2,ALA,3.535,-2.423,-1.123,4.013,-2.911,-2.410,3.887,-1.839,-3.488
  A,3,LEU,2.739,-1.170,-3.518,2.490,-0.120,-4.499,3.430,1.062,-4.292
  A,4,GLY,3.588,1.474,-3.038,4.459,2.594,-2.703,3.729,3.924,-2.852
  A,5,SER,2.435,3.853,-3.148,1.621,5.051,-3.318,0.403,5.024,-2.402
  A,6,LYS,0.135,6.150,-1.748,-1.001,6.258,-0.841,-2.322,6.118,-1.592
  """

const next_round = """
  chain,number,name,n_x,n_y,n_z,ca_x,ca_y,ca_z,c_x,c_y,c_z
  A,1,MET,2.087,-0.913,0.766,3.538,-1.021,0.856,4.145,-1.431,-0.481
  A,2,ALA,3.535,-2.423,-1.123,4.013,-2.911,-2.410,3.887,-1.839,-3.488
  A,3,LEU,2.739,-1.170,-3.518,2.490,-0.120,-4.499,2.697,-0.633,-5.920
  A,4,GLY,3.697,-0.085,-6.602,4.002,-0.486,-7.970,3.145,0.280,-8.973
  A,5,SER,2.363,1.230,-8.471,1.494,2.036,-9.321,1.757,3.525,-9.125
  A,6,LYS,1.842,4.256,-10.231,2.091,5.692,-10.183,0.934,6.430,-9.518
  """

const mostly_helix: Text = "phi,psi\n" + "-65.00,-45.00\n".repeat(3) + "-125.00,135.00\n"

test "the table that's saved beside a picture serves as references" with scenarios {
  first_listed = """
    chain,number,name,phi,psi,status,region,reason
    A,1,MET,,,not plotted,,"first in its chain, so it has no phi"
    A,2,ALA,-64.98,-45.01,inside,50%,
    A,3,LEU,-65.00,-45.00,inside,50%,
    A,4,GLY,85.01,5.01,inside,100%,
    A,5,SER,-125.00,134.98,inside,100%,
    A,6,LYS,,,not plotted,,"last in its chain, so it has no psi"

    """
  next_listed = """
    chain,number,name,phi,psi,status,region,reason
    A,1,MET,,,not plotted,,"first in its chain, so it has no phi"
    A,2,ALA,-64.98,-45.01,inside,50%,
    A,3,LEU,54.98,-115.04,outlier,,
    A,4,GLY,85.07,4.99,inside,100%,
    A,5,SER,-125.01,134.99,inside,100%,
    A,6,LYS,,,not plotted,,"last in its chain, so it has no psi"

    """
  (out, beside, judged, listed) = each(
    ("plot.svg", "plot.csv", "next", next_listed),
    ("round3.2", "round3.2.csv", "model", first_listed),
  )
  options = unsmoothed(bins: 36, shares: "50,100")
  with_inputs(first_round, mostly_helix, () => {
    write_file("next", next_round)
    both = run_command("model refs {options} -o {out} --with-csv")
    expect both.exit_code == 0 and both.stdout == ""
    expect both.stderr.contains("6 residues: 4 plotted, including 1 outlier, and 2 not plotted")

    again = run_command("{judged} {beside} {options} --csv")
    expect again.exit_code == 0 and again.stdout == listed
  })
}

test "a table with classes replaces the one from an earlier round" with scenarios {
  model = """
    chain,number,name,n_x,n_y,n_z,ca_x,ca_y,ca_z,c_x,c_y,c_z
    A,1,MET,2.087,-0.913,0.766,3.537,-1.049,0.823,4.103,-1.492,-0.522
    A,2,ALA,3.458,-2.480,-1.133,3.870,-2.969,-2.443,3.694,-1.895,-3.512
    A,3,GLY,2.548,-1.222,-3.485,2.218,-0.230,-4.501,1.590,-0.885,-5.727
    A,4,SER,1.352,-2.189,-5.638,0.658,-2.915,-6.695,-0.555,-3.659,-6.148
    A,5,PRO,-1.674,-3.560,-6.858,-1.707,-2.873,-8.144,-1.661,-1.359,-7.962
    A,6,LYS,-1.178,-0.660,-8.983,-1.119,0.797,-8.955,-2.518,1.404,-8.911
    """
  next = """
    chain,number,name,n_x,n_y,n_z,ca_x,ca_y,ca_z,c_x,c_y,c_z
    A,1,MET,2.087,-0.913,0.766,3.537,-1.049,0.823,4.103,-1.492,-0.522
    A,2,ALA,3.458,-2.480,-1.133,3.870,-2.969,-2.443,3.694,-1.895,-3.512
    A,3,GLY,2.548,-1.222,-3.485,2.218,-0.230,-4.501,3.174,0.957,-4.445
    A,4,VAL,3.439,1.440,-3.235,4.386,2.531,-3.037,5.471,2.143,-2.038
    A,5,SER,6.718,2.457,-2.376,7.836,2.240,-1.465,8.622,3.528,-1.240
    A,6,PRO,8.952,3.801,0.018,8.677,2.867,1.103,7.196,2.866,1.467
    A,7,LYS,6.732,1.757,2.034,5.346,1.641,2.470,5.042,2.613,3.605
    """
  class_references = """
    phi,psi,class
    -65.00,-45.00,general
    -65.00,-45.00,general
    -125.00,135.00,general
    -65.00,-45.00,glycine
    -75.00,155.00,cis-proline
    """
  listed = """
    chain,number,name,phi,psi,status,region,reason,class,omega
    A,1,MET,,,not plotted,,"first in its chain, so it has no phi",,
    A,2,ALA,-65.03,-45.04,inside,50%,,general,178.03
    A,3,GLY,-64.94,-44.96,outlier,,,glycine,-176.01
    A,4,VAL,-125.08,135.03,not plotted,,there are no ile-val references,ile-val,177.01
    A,5,SER,-125.01,135.00,inside,50%,,pre-proline,174.99
    A,6,PRO,-74.99,155.02,inside,50%,,cis-proline,5.01
    A,7,LYS,,,not plotted,,"last in its chain, so it has no psi",,

    """
  options = unsmoothed(bins: 36, shares: "50,100")
  with_inputs(model, class_references, () => {
    write_file("next", next)
    write_file("out/Round3.csv", crambin_listing)
    both = run_command("model refs {options} --classes -o out/Round3.SVG --with-csv")
    expect both.exit_code == 0 and both.stdout == ""
    expect both.stderr.contains("6 residues: 3 plotted, including 1 outlier, and 3 not plotted")

    again = run_command("next out/Round3.csv {options} --classes --csv")
    expect again.exit_code == 0 and again.stdout == listed
  })
}

test "--with-csv saves what two runs would have made, and reports once" with scenarios {
  options = each(unsmoothed(bins: 4, shares: "50,90"), "--bins 12 --title Refined")
  command = "model refs {each("", "--classes")} {options}"
  with_inputs(with_glycines, earlier_results, () => {
    drawn = run_command("{command} -o alone.svg")
    expect drawn.exit_code == 0 and read_file("alone.csv") is none

    expect run_command("{command} -o both.svg --with-csv") == CommandResult { stderr: drawn.stderr }
    expect read_file("both.svg") == read_file("alone.svg")
    expect read_file("both.csv") == run_command("{command} --csv").stdout
  })
}

test "only a final .svg is changed in the table's name" with scenarios {
  (out, beside) = each(
    ("plot.sVg", "plot.csv"),
    ("a.svg.svg", "a.svg.csv"),
    ("a.svg.bak", "a.svg.bak.csv"),
    ("plot.csv", "plot.csv.csv"),
    ("plot.", "plot..csv"),
    ("svg", "svg.csv"),
    (".svg", ".csv"),
    ("..svg", "..csv"),
    (".plot.svg", ".plot.csv"),
    ("All.svg/plot", "All.svg/plot.csv"),
    ("All.svg/.SVG", "All.svg/.csv"),
    ("All.svg/1.8 Å.svg", "All.svg/1.8 Å.csv"),
  )
  with_crambin(() => {
    write_file(beside, earlier_results)
    expect run_command("model refs --bins 36 -o '{out}' --with-csv").exit_code == 0
    expect read_file(out) is some(saved) and saved.starts_with("<svg ")
    expect read_file(beside) == crambin_listing
  })
}

test "a wrong option or a mistake in an input saves neither file" with scenarios {
  (arguments, exit_code, message) = each(
    ("model refs", 2, "--with-csv needs --out"),
    ("model refs --csv", 2, "--with-csv can't be used with --csv"),
    ("model refs --csv -o plot.svg", 2, "--with-csv can't be used with --csv"),
    ("model refs --bins 0 -o plot.svg", 2, "--bins"),
    ("model refs --classes -o plot.svg", 1, "refs:1: the header lacks class"),
  )
  with_crambin(() => {
    result = run_command("{arguments} --with-csv")
    expect result.exit_code == exit_code and result.stdout == ""
    expect result.stderr.starts_with("rama: {message}")
    expect read_file("plot.svg") is none and read_file("plot.csv") is none
  })
}

test "if the table would overwrite an input, neither file is saved" with scenarios {
  name = each("model", "./refs")
  with_files([("model.csv", crambin), ("refs.csv", crambin_references)], () => {
    expect run_command("model.csv refs.csv -o {name}.svg --with-csv")
      == CommandResult { exit_code: 2, stderr: "rama: {name}.csv is one of the input files\n" }
    expect read_file("model.csv") == crambin and read_file("refs.csv") == crambin_references
    expect read_file("{name}.svg") is none
  })
}

test "a file that can't be written stops the run, and a saved picture stays" with scenarios {
  with_crambin(() => {
    write_file("first.svg/file", "")
    expect run_command("model refs --bins 36 -o first.svg --with-csv")
      == CommandResult { exit_code: 3, stderr: "rama: first.svg: it's a folder\n" }
    expect read_file("first.csv") is none

    write_file("second.csv/file", "")
    expect run_command("model refs --bins 36 -o second.svg --with-csv")
      == CommandResult { exit_code: 3, stderr: "rama: second.csv: it's a folder\n" }
    expect read_file("second.svg") == run_command("model refs --bins 36").stdout
  })
}

test "whatever fails, each file is whole, and the table is never the newer" with scenarios {
  with_crambin(() => {
    command = "model refs --bins 36"
    drawn = run_command(command).stdout
    write_file("plot.svg", "earlier")
    write_file("plot.csv", earlier_results)
    result = simulate(() => run_command("{command} -o plot.svg --with-csv"))

    is_picture_new = read_file("plot.svg") == drawn
    is_table_new = read_file("plot.csv") == crambin_listing
    expect is_picture_new or read_file("plot.svg") == "earlier"
    expect is_table_new or read_file("plot.csv") == earlier_results
    if is_table_new { expect is_picture_new }
    if result.exit_code == 0 { expect is_table_new }
  })
}

// Its leucine is far from both a helix and a sheet.
const strained_leucine = """
  chain,number,name,n_x,n_y,n_z,ca_x,ca_y,ca_z,c_x,c_y,c_z
  A,1,MET,2.087,-0.913,0.766,3.538,-1.021,0.856,4.155,-1.310,-0.508
  A,2,ALA,3.497,-2.170,-1.279,3.979,-2.533,-2.606,3.962,-1.333,-3.547
  A,3,LEU,2.865,-0.583,-3.520,2.721,0.593,-4.370,2.935,0.241,-5.839
  A,4,SER,3.992,0.792,-6.426,4.310,0.538,-7.826,5.733,0.013,-7.982
  A,5,THR,5.889,-1.024,-8.798,7.198,-1.621,-9.035,8.169,-0.605,-9.628
  """

const helix_and_sheet = "phi,psi\n-64,-44\n-66,-46\n-124,134\n-126,136\n"

// As it's judged by those references, unsmoothed, with 36 bins and a share of 100%.
const strained_leucine_listing = """
  chain,number,name,phi,psi,status,region,reason
  A,1,MET,,,not plotted,,"first in its chain, so it has no phi"
  A,2,ALA,-64.94,-45.02,inside,100%,
  A,3,LEU,55.01,-115.03,outlier,,
  A,4,SER,-124.98,135.01,inside,100%,
  A,5,THR,,,not plotted,,"last in its chain, so it has no psi"

  """

fn kept(name: Str) -> CommandResult {
  stderr = "rama: {name} isn't an earlier result, so it won't be replaced\n"
  CommandResult { exit_code: 2, stderr }
}

test "a plot of part of a model doesn't cost the whole model its coordinates" with scenarios {
  options = unsmoothed(bins: 36, shares: "100")
  with_files([("model.csv", strained_leucine), ("refs", helix_and_sheet)], () => {
    write_file("part.csv", strained_leucine.lines()[..4].join("\n"))
    expect run_command("part.csv refs {options} -o model.svg --with-csv") == kept("model.csv")
    expect read_file("model.svg") is none
    expect run_command("model.csv refs {options} --csv").stdout == strained_leucine_listing
  })
}

const results_header = "chain,number,name,phi,psi,status,region,reason"

// What a file at the table's name is made of.
type Scrap = header | class_columns | line_feed | carriage_return | coordinates | byte(u8)

fn Scrap.bytes(self) -> List<u8> {
  match self {
    :header => concat([results_header])
    :class_columns => concat([",class,omega"])
    :line_feed => ['\n']
    :carriage_return => ['\r']
    :coordinates => concat([crambin])
    :byte(value) => [value]
  }
}

test "the table replaces only a file that's empty or begins with a line that's a header" (
  scraps: List<Scrap>,
) with scenarios {
  start = each("", results_header, "{results_header},class,omega")
  earlier = concat([start, scraps.flat_map(scrap => scrap.bytes())])
  first_line = earlier.cut('\n').0.utf8_lossy()
  is_result = first_line == results_header or first_line == "{results_header},class,omega"
  with_crambin(() => {
    write_file("plot.svg", "earlier")
    write_file("plot.csv", earlier)
    result = run_command("model refs --bins 36 -o plot.svg --with-csv")
    if earlier.is_empty() or is_result {
      expect result == CommandResult { stderr: crambin_messages }
        and read_file("plot.csv") == crambin_listing
    } else {
      expect result == kept("plot.csv")
      expect scenarios.read_file_bytes("plot.csv") == earlier and read_file("plot.svg") == "earlier"
    }
  })
}

test "a file that only looks like an earlier result is kept" with scenarios {
  earlier = each(
    "\n{crambin_listing}",
    "\u{feff}{crambin_listing}",
    crambin_listing.replace("\n", "\r\n"),
    crambin_listing.replace(",", "\t"),
    crambin_listing.upper_ascii(),
    crambin_listing.replace("reason", "reason,class"),
    crambin_listing.replace("reason", "reason,class,omega,note"),
    results_header.trim_suffix("n"),
  )
  with_crambin(() => {
    write_file("plot.csv", earlier)
    expect run_command("model refs --bins 36 -o plot.svg --with-csv") == kept("plot.csv")
    expect read_file("plot.csv") == earlier and read_file("plot.svg") is none
  })
}

test "a file that can't be read is kept, even if it's an earlier result" with scenarios {
  with_crambin(() => {
    write_file("plot.csv", crambin_listing)
    if each(true, false) {
      file_details.chmod("plot.csv", 0o200)  // It can be looked at and written.
    } else {
      scenarios.main_host().edit_disk(disk => { disk.denied = ["plot.csv"] })
    }

    expect run_command("model refs --bins 36 -o plot.svg --with-csv") == kept("plot.csv")
    expect read_file("plot.svg") is none
  })
}

test "an earlier result with classes is replaced by one without" with scenarios {
  options = unsmoothed(bins: 36, shares: "100")
  with_inputs(strained_leucine, helix_and_sheet, () => {
    write_file("plot.csv", earlier_results.lines()[..2].join("\n") + "\n")
    result = run_command("model refs {options} -o plot.svg --with-csv")
    expect result.exit_code == 0 and result.stdout == ""
    expect result.stderr.contains("5 residues: 3 plotted, including 1 outlier, and 2 not plotted")
    expect read_file("plot.csv") == strained_leucine_listing
  })
}

test "whatever fails, the table is never saved over coordinates" with scenarios {
  with_crambin(() => {
    write_file("plot.csv", crambin)
    result = simulate(() => run_command("model refs --bins 36 -o plot.svg --with-csv"))
    expect result.exit_code != 0 and read_file("plot.csv") == crambin
  })
}

test "ditto marks don't hide the residues between them" with scenarios {
  notes = ["note", "weak density", `"`, "fine", `"`, "fine"]
  var model = ""
  for at, line in strained_leucine.lines() { model.add("{line.replace(",", "\t")}\t{notes[at]}\n") }
  options = unsmoothed(bins: 36, shares: "100")
  with_files([("model.tsv", model), ("refs", helix_and_sheet)], () => {
    expect run_command("model.tsv refs {options} --csv") == CommandResult {
      exit_code: 1,
      stderr: "rama: model.tsv:3: a quoted cell runs over several lines\n",
    }
  })
}

test "ditto marks don't hide the references between them" with scenarios {
  references = """
    phi,source,psi
    -64,"helix, first turn",-44
    -66,helix,-46
    -124,",134
    -126,",136

    """
  options = unsmoothed(bins: 36, shares: "100")
  with_files([("model", strained_leucine), ("refs.csv", references)], () => {
    expect run_command("model refs.csv {options} --csv") == CommandResult {
      exit_code: 1,
      stderr: "rama: refs.csv:4: a quoted cell runs over several lines\n",
    }
  })
}

test "a reference on a half gives the same verdicts however it's written" with scenarios {
  model = """
    chain,number,name,n_x,n_y,n_z,ca_x,ca_y,ca_z,c_x,c_y,c_z
    A,1,MET,2.087,-0.913,0.766,3.538,-1.021,0.856,4.155,-1.310,-0.508
    A,2,ALA,3.497,-2.170,-1.279,3.979,-2.533,-2.606,4.020,-1.320,-3.529
    A,3,LEU,2.986,-0.489,-3.451,2.902,0.708,-4.279,4.031,1.682,-3.958
    A,4,SER,4.324,1.837,-2.671,5.382,2.738,-2.229,5.892,3.596,-3.381
    A,5,THR,4.971,4.064,-4.217,5.326,4.897,-5.360,6.838,4.955,-5.552
    A,6,VAL,7.497,3.815,-5.370,8.944,3.734,-5.523,9.373,4.125,-6.933
    """
  listed = """
    chain,number,name,phi,psi,status,region,reason
    A,1,MET,,,not plotted,,"first in its chain, so it has no phi"
    A,2,ALA,-62.44,-41.56,outlier,,
    A,3,LEU,-63.47,-41.46,inside,100%,
    A,4,SER,9.47,40.55,inside,100%,
    A,5,THR,8.46,40.48,outlier,,
    A,6,VAL,,,not plotted,,"last in its chain, so it has no psi"

    """
  pairs = each("296.995,318\n8.995,40\n", "-63.005,-42\n-351.005,-320\n")
  with_inputs(model, "phi,psi\n{pairs}", () => {
    result = run_command("model refs --smoothing 0 --shares 100 --csv")
    expect result.exit_code == 0 and result.stdout == listed
  })
}

test "a damaged coordinate is a break of more than a million angstroms" with scenarios {
  model = """
    chain,number,name,n_x,n_y,n_z,ca_x,ca_y,ca_z,c_x,c_y,c_z
    A,1,MET,2.087,-0.913,0.766,3.538,-1.021,0.856,4.155,-1.310,-0.508
    A,2,ALA,3.497,-2.170,-1.279,3.979,-2.533,-2.606,3.962,-1.333,-3.547
    A,3,LEU,1e200,-0.583,-3.520,2.721,0.593,-4.370,3.735,1.669,-3.999
    A,4,SER,3.883,1.914,-2.701,4.820,2.919,-2.213,5.794,2.320,-1.203
    A,5,THR,7.072,2.650,-1.355,8.105,2.146,-0.457,7.907,2.671,0.961
    A,6,VAL,7.630,3.965,1.075,7.418,2000000.000,2.374,6.172,4.039,3.057
    A,7,LYS,5.090,3.917,2.295,3.834,3.401,2.825,4.003,1.983,3.360
    """
  listed = """
    chain,number,name,phi,psi,status,region,reason
    A,1,MET,,,not plotted,,"first in its chain, so it has no phi"
    A,2,ALA,,,not plotted,,chain break: its C and the next N are more than a million Å apart
    A,3,LEU,,,not plotted,,chain break: its N and CA are more than a million Å apart
    A,4,SER,-125.03,134.99,inside,100%,
    A,5,THR,-64.98,-44.99,inside,100%,
    A,6,VAL,,,not plotted,,chain break: its N and CA are more than a million Å apart
    A,7,LYS,,,not plotted,,"last in its chain, so it has no psi"

    """
  options = unsmoothed(bins: 36, shares: "100")
  with_inputs(model.replace("1e200", each("1e200", "1e100")), helix_and_sheet, () => {
    result = run_command("model refs {options} --csv")
    expect result.exit_code == 0 and result.stdout == listed
  })
}
