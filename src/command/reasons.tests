// The reasons that the command gives for residues that it can't plot.
import server/scenarios { CommandResult, run_command }
import ./fixtures { helix_and_sheet }
import ./fixtures { mostly_helix }
import ./scenes { list_and_draw, unsmoothed, with_inputs }

test "a change of chain and a missing atom are each named as the reason" with scenarios {
  model = """
    chain,number,name,n_x,n_y,n_z,ca_x,ca_y,ca_z,c_x,c_y,c_z
    A,1,MET,2.087,-0.913,0.766,3.538,-1.021,0.856,4.145,-1.431,-0.481
    A,2,ALA,3.535,-2.423,-1.123,4.013,-2.911,-2.410,3.887,-1.839,-3.488
    A,3,LEU,2.739,-1.170,-3.518,2.490,-0.120,-4.499,2.095,1.187,-3.819
    B,1,SER,2.685,2.287,-4.276,2.396,3.601,-3.713,1.951,4.578,-4.795
    B,2,THR,0.894,5.331,-4.508,0.367,6.305,-5.456,1.372,7.424,-5.713
    B,3,VAL,,,,2.952,9.005,-4.748,,,
    B,4,LYS,4.681,7.353,-5.156,5.866,6.795,-5.796,5.580,5.412,-6.372
    B,5,ASP,6.037,5.181,-7.599,5.832,3.900,-8.265,7.156,3.300,-8.725
    B,6,GLU,7.331,2.006,-8.476,8.552,1.310,-8.864,8.704,1.267,-10.381
    """
  listed = """
    chain,number,name,phi,psi,status,region,reason
    A,1,MET,,,not plotted,,"first in its chain, so it has no phi"
    A,2,ALA,-64.98,-45.01,inside,50%,
    A,3,LEU,,,not plotted,,the next residue is in another chain
    B,1,SER,,,not plotted,,the previous residue is in another chain
    B,2,THR,,,not plotted,,the next residue is missing N
    B,3,VAL,,,not plotted,,"missing N, C"
    B,4,LYS,,,not plotted,,the previous residue is missing C
    B,5,ASP,-125.03,134.99,inside,100%,
    B,6,GLU,,,not plotted,,"last in its chain, so it has no psi"

    """
  with_inputs(model, mostly_helix, () => {
    expect list_and_draw(unsmoothed(bins: 36, shares: "50,100")).stdout == listed
  })
}

test "atoms in a line cost only their own residue its angles" with scenarios {
  model = """
    chain,number,name,n_x,n_y,n_z,ca_x,ca_y,ca_z,c_x,c_y,c_z
    A,1,MET,2.087,-0.913,0.766,3.538,-1.021,0.856,3.057,-1.935,0.164
    A,2,ALA,3.535,-2.423,-1.123,4.013,-2.911,-2.410,3.887,-1.839,-3.488
    A,3,LEU,2.739,-1.170,-3.518,2.490,-0.120,-4.499,2.095,1.187,-3.819
    A,4,SER,2.685,2.287,-4.276,2.396,3.601,-3.713,0.948,4.004,-3.969
    """
  listed = """
    chain,number,name,phi,psi,status,region,reason
    A,1,MET,,,not plotted,,"first in its chain, so it has no phi"
    A,2,ALA,,,not plotted,,"three of its atoms are in a line, so a twist is undefined"
    A,3,LEU,-125.01,135.02,inside,100%,
    A,4,SER,,,not plotted,,"last in its chain, so it has no psi"

    """
  with_inputs(model, mostly_helix, () => {
    expect list_and_draw(unsmoothed(bins: 36, shares: "50,100")).stdout == listed
  })
}

test "bonds that are only just refused are listed with lengths that are refused" with scenarios {
  model = """
    chain,number,name,n_x,n_y,n_z,ca_x,ca_y,ca_z,c_x,c_y,c_z
    A,1,ALA,2.087,-0.913,0.766,3.538,-1.021,0.856,4.149,-1.383,-0.493
    A,2,ALA,3.507,-2.310,-1.198,3.986,-2.747,-2.504,3.971,-1.600,-3.509
    A,3,ALA,2.362,-0.406,-3.464,2.224,0.727,-4.372,3.321,1.760,-4.137
    A,4,ALA,3.617,2.022,-2.868,4.646,2.990,-2.505,6.017,2.549,-3.006
    A,5,ALA,6.235,1.582,-2.898,7.513,1.032,-3.335,7.686,1.170,-4.844
    A,6,ALA,6.616,0.901,-5.584,6.647,0.995,-7.039,6.924,2.424,-7.493
    """
  listed = """
    chain,number,name,phi,psi,status,region,reason
    A,1,ALA,,,not plotted,,"first in its chain, so it has no phi"
    A,2,ALA,,,not plotted,,chain break: its C and the next N are 2.01 Å apart
    A,3,ALA,,,not plotted,,chain break: the previous C and its N are 2.01 Å apart
    A,4,ALA,,,not plotted,,too close for a bond: its C and the next N are 0.99 Å apart
    A,5,ALA,,,not plotted,,too close for a bond: the previous C and its N are 0.99 Å apart
    A,6,ALA,,,not plotted,,"last in its chain, so it has no psi"

    """
  references = "phi,psi\n" + "-63,-42\n".repeat(16) + "-120,135\n-120,135\n60,40\n60,-120"
  options = unsmoothed(bins: 4, shares: "50,90")
  with_inputs(model, references, () => {
    expect run_command("model refs --csv {options}") == CommandResult {
      stdout: listed,
      stderr: "6 residues: 0 plotted, including 0 outliers, and 6 not plotted\n",
    }
  })
}

test "a damaged coordinate is a break of more than a million angstroms" with scenarios {
  model = """
    chain,number,name,n_x,n_y,n_z,ca_x,ca_y,ca_z,c_x,c_y,c_z
    A,1,MET,2.087,-0.913,0.766,3.538,-1.021,0.856,4.155,-1.310,-0.508
    A,2,ALA,3.497,-2.170,-1.279,3.979,-2.533,-2.606,3.962,-1.333,-3.547
    A,3,LEU,1e200,-0.583,-3.520,2.721,0.593,-4.370,3.735,1.669,-3.999
    A,4,SER,3.883,1.914,-2.701,4.820,2.919,-2.213,5.794,2.320,-1.203
    A,5,THR,7.072,2.650,-1.355,8.105,2.146,-0.457,7.907,2.671,0.961
    A,6,VAL,7.630,3.965,1.075,7.418,2000000.000,2.374,6.172,4.039,3.057
    A,7,LYS,5.090,3.917,2.295,3.834,3.401,2.825,4.003,1.983,3.360
    """
  listed = """
    chain,number,name,phi,psi,status,region,reason
    A,1,MET,,,not plotted,,"first in its chain, so it has no phi"
    A,2,ALA,,,not plotted,,chain break: its C and the next N are more than a million Å apart
    A,3,LEU,,,not plotted,,chain break: its N and CA are more than a million Å apart
    A,4,SER,-125.03,134.99,inside,100%,
    A,5,THR,-64.98,-44.99,inside,100%,
    A,6,VAL,,,not plotted,,chain break: its N and CA are more than a million Å apart
    A,7,LYS,,,not plotted,,"last in its chain, so it has no psi"

    """
  options = unsmoothed(bins: 36, shares: "100")
  with_inputs(model.replace("1e200", each("1e200", "1e100")), helix_and_sheet, () => {
    result = run_command("model refs {options} --csv")
    expect result.exit_code == 0 and result.stdout == listed
  })
}
