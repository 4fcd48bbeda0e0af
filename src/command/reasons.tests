// The reasons that the command gives for residues that it can't plot.
import server/scenarios { CommandResult, run_command }
import ./fixtures { helix_and_sheet }
import ./scenes { unsmoothed, with_inputs }

test "bonds that are only just refused are listed with lengths that are refused" with scenarios {
  model = """
    chain,number,name,n_x,n_y,n_z,ca_x,ca_y,ca_z,c_x,c_y,c_z
    A,1,ALA,2.087,-0.913,0.766,3.538,-1.021,0.856,4.149,-1.383,-0.493
    A,2,ALA,3.507,-2.310,-1.198,3.986,-2.747,-2.504,3.971,-1.600,-3.509
    A,3,ALA,2.362,-0.406,-3.464,2.224,0.727,-4.372,3.321,1.760,-4.137
    A,4,ALA,3.617,2.022,-2.868,4.646,2.990,-2.505,6.017,2.549,-3.006
    A,5,ALA,6.235,1.582,-2.898,7.513,1.032,-3.335,7.686,1.170,-4.844
    A,6,ALA,6.616,0.901,-5.584,6.647,0.995,-7.039,6.924,2.424,-7.493
    """
  listed = """
    chain,number,name,phi,psi,status,region,reason
    A,1,ALA,,,not plotted,,"first in its chain, so it has no phi"
    A,2,ALA,,,not plotted,,chain break: its C and the next N are 2.01 Å apart
    A,3,ALA,,,not plotted,,chain break: the previous C and its N are 2.01 Å apart
    A,4,ALA,,,not plotted,,too close for a bond: its C and the next N are 0.99 Å apart
    A,5,ALA,,,not plotted,,too close for a bond: the previous C and its N are 0.99 Å apart
    A,6,ALA,,,not plotted,,"last in its chain, so it has no psi"

    """
  references = "phi,psi\n" + "-63,-42\n".repeat(16) + "-120,135\n-120,135\n60,40\n60,-120"
  options = unsmoothed(bins: 4, shares: "50,90")
  with_inputs(model, references, () => {
    expect run_command("model refs --csv {options}") == CommandResult {
      stdout: listed,
      stderr: "6 residues: 0 plotted, including 0 outliers, and 6 not plotted\n",
    }
  })
}

test "a damaged coordinate is a break of more than a million angstroms" with scenarios {
  model = """
    chain,number,name,n_x,n_y,n_z,ca_x,ca_y,ca_z,c_x,c_y,c_z
    A,1,MET,2.087,-0.913,0.766,3.538,-1.021,0.856,4.155,-1.310,-0.508
    A,2,ALA,3.497,-2.170,-1.279,3.979,-2.533,-2.606,3.962,-1.333,-3.547
    A,3,LEU,1e200,-0.583,-3.520,2.721,0.593,-4.370,3.735,1.669,-3.999
    A,4,SER,3.883,1.914,-2.701,4.820,2.919,-2.213,5.794,2.320,-1.203
    A,5,THR,7.072,2.650,-1.355,8.105,2.146,-0.457,7.907,2.671,0.961
    A,6,VAL,7.630,3.965,1.075,7.418,2000000.000,2.374,6.172,4.039,3.057
    A,7,LYS,5.090,3.917,2.295,3.834,3.401,2.825,4.003,1.983,3.360
    """
  listed = """
    chain,number,name,phi,psi,status,region,reason
    A,1,MET,,,not plotted,,"first in its chain, so it has no phi"
    A,2,ALA,,,not plotted,,chain break: its C and the next N are more than a million Å apart
    A,3,LEU,,,not plotted,,chain break: its N and CA are more than a million Å apart
    A,4,SER,-125.03,134.99,inside,100%,
    A,5,THR,-64.98,-44.99,inside,100%,
    A,6,VAL,,,not plotted,,chain break: its N and CA are more than a million Å apart
    A,7,LYS,,,not plotted,,"last in its chain, so it has no psi"

    """
  options = unsmoothed(bins: 36, shares: "100")
  with_inputs(model.replace("1e200", each("1e200", "1e100")), helix_and_sheet, () => {
    result = run_command("model refs {options} --csv")
    expect result.exit_code == 0 and result.stdout == listed
  })
}
