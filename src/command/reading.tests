// How the command reads its two tables, and which ones it refuses.
import server/scenarios { CommandResult, run_command }
import ./fixtures {
  earlier_results, helix_and_sheet, mostly_helix, strained_leucine, with_glycines,
}
import ./scenes { list_and_draw, unsmoothed, with_files, with_inputs }

test "a spreadsheet's model is read, with no chains and with gaps in its numbers" with scenarios {
  rows = """
    NAME;NUMBER;C_X;C_Y;C_Z;N_X;N_Y;N_Z;CA_X;CA_Y;CA_Z
    MET;51;4.145;-1.431;-0.481;2.087;-0.913;0.766;3.538;-1.021;0.856
    ALA;52;3.887;-1.839;-3.488;3.535;-2.423;-1.123;4.013;-2.911;-2.410
    LEU;52A;2.697;-0.633;-5.920;2.739;-1.170;-3.518;2.490;-0.120;-4.499
    SER;60;5.456;-0.924;-8.106;3.697;-0.085;-6.602;4.002;-0.486;-7.970
    THR;61;7.857;-1.621;-9.844;5.670;-2.040;-8.795;7.014;-2.569;-8.999
    """
  listed = """
    chain,number,name,phi,psi,status,region,reason
    ,51,MET,,,not plotted,,"first in its chain, so it has no phi"
    ,52,ALA,-64.98,-45.01,inside,50%,
    ,52A,LEU,54.98,-115.04,outlier,,
    ,60,SER,-124.99,134.99,inside,100%,
    ,61,THR,,,not plotted,,"last in its chain, so it has no psi"

    """
  with_inputs("\u{feff}{rows}\n".replace("\n", "\r\n"), mostly_helix, () => {
    result = list_and_draw(unsmoothed(bins: 36, shares: "50,100"))
    expect result.stdout == listed
    expect result.stderr.contains("5 residues: 3 plotted, including 1 outlier, and 2 not plotted")
  })
}

test "a residue that's given twice is refused" with scenarios {
  model = """
    chain,number,name,n_x,n_y,n_z,ca_x,ca_y,ca_z,c_x,c_y,c_z
    A,1,MET,2.087,-0.913,0.766,3.538,-1.021,0.856,4.145,-1.431,-0.481
    A,2,ALA,3.535,-2.423,-1.123,4.013,-2.911,-2.410,3.887,-1.839,-3.488
    A,2,ALA,3.535,-2.423,-1.123,4.013,-2.911,-2.410,3.887,-1.839,-3.488
    A,3,LEU,2.739,-1.170,-3.518,2.490,-0.120,-4.499,3.430,1.062,-4.292
    """
  with_inputs(model, mostly_helix, () => {
    expect run_command("model refs --bins 36 --smoothing 0 --csv") == CommandResult {
      exit_code: 1,
      stderr: "rama: model:4: A:ALA 2 has the same chain and number as line 3\n",
    }
  })
}

test "ditto marks don't hide the residues between them" with scenarios {
  notes = ["note", "weak density", `"`, "fine", `"`, "fine"]
  var model = ""
  for at, line in strained_leucine.lines() { model.add("{line.replace(",", "\t")}\t{notes[at]}\n") }
  options = unsmoothed(bins: 36, shares: "100")
  with_files([("model.tsv", model), ("refs", helix_and_sheet)], () => {
    expect run_command("model.tsv refs {options} --csv") == CommandResult {
      exit_code: 1,
      stderr: "rama: model.tsv:3: a quoted cell runs over several lines\n",
    }
  })
}

test "ditto marks don't hide the references between them" with scenarios {
  references = """
    phi,source,psi
    -64,"helix, first turn",-44
    -66,helix,-46
    -124,",134
    -126,",136

    """
  options = unsmoothed(bins: 36, shares: "100")
  with_files([("model", strained_leucine), ("refs.csv", references)], () => {
    expect run_command("model refs.csv {options} --csv") == CommandResult {
      exit_code: 1,
      stderr: "rama: refs.csv:4: a quoted cell runs over several lines\n",
    }
  })
}

test "a reference of a full turn is refused, though one just below it isn't" with scenarios {
  with_inputs(strained_leucine, "phi,psi\n359.99,-44\n-66,360\n", () => {
    result = run_command("model refs --bins 36 --smoothing 0 --csv")
    expect result.exit_code == 1 and result.stdout == ""
    expect result.stderr.starts_with("rama: refs:3: psi must be above -360 and below 360")
  })
}

test "a reference on a half gives the same verdicts however it's written" with scenarios {
  model = """
    chain,number,name,n_x,n_y,n_z,ca_x,ca_y,ca_z,c_x,c_y,c_z
    A,1,MET,2.087,-0.913,0.766,3.538,-1.021,0.856,4.155,-1.310,-0.508
    A,2,ALA,3.497,-2.170,-1.279,3.979,-2.533,-2.606,4.020,-1.320,-3.529
    A,3,LEU,2.986,-0.489,-3.451,2.902,0.708,-4.279,4.031,1.682,-3.958
    A,4,SER,4.324,1.837,-2.671,5.382,2.738,-2.229,5.892,3.596,-3.381
    A,5,THR,4.971,4.064,-4.217,5.326,4.897,-5.360,6.838,4.955,-5.552
    A,6,VAL,7.497,3.815,-5.370,8.944,3.734,-5.523,9.373,4.125,-6.933
    """
  listed = """
    chain,number,name,phi,psi,status,region,reason
    A,1,MET,,,not plotted,,"first in its chain, so it has no phi"
    A,2,ALA,-62.44,-41.56,outlier,,
    A,3,LEU,-63.47,-41.46,inside,100%,
    A,4,SER,9.47,40.55,inside,100%,
    A,5,THR,8.46,40.48,outlier,,
    A,6,VAL,,,not plotted,,"last in its chain, so it has no psi"

    """
  pairs = each("296.995,318\n8.995,40\n", "-63.005,-42\n-351.005,-320\n")
  with_inputs(model, "phi,psi\n{pairs}", () => {
    result = run_command("model refs --smoothing 0 --shares 100 --csv")
    expect result.exit_code == 0 and result.stdout == listed
  })
}

test "earlier results serve as references, and their classes are ignored" with scenarios {
  with_inputs(with_glycines, earlier_results.replace("glycine", "coil"), () => {
    result = run_command("model refs --csv {unsmoothed(bins: 4, shares: "80")}")
    expect result.exit_code == 0
    expect result.stdout == """
      chain,number,name,phi,psi,status,region,reason
      A,1,MET,,,not plotted,,"first in its chain, so it has no phi"
      A,2,SER,-59.98,-29.99,inside,80%,
      A,3,LYS,-119.97,134.98,outlier,,
      A,4,GLY,70.03,19.96,inside,80%,
      A,5,GLY,-62.97,-42.02,inside,80%,
      A,6,ALA,,,not plotted,,"last in its chain, so it has no psi"

      """
  })
}

test "with --classes, references without a known class are refused" with scenarios {
  (text, message) = each(
    ("phi,psi,class\n-63,-42,general\n,,\n-65,145,proline\n", "refs:4: class must be one of "),
    ("phi,psi\n-63,-42\n", "refs:1: the header lacks class\n"),
  )
  with_inputs(with_glycines, text, () => {
    result = run_command("model refs --csv --classes")
    expect result.exit_code == 1 and result.stdout == ""
    expect result.stderr.starts_with("rama: {message}")
  })
}
