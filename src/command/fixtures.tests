// The inputs and the results that tests of several subjects share.

// The first five residues of crambin (PDB entry 1CRN).
pub const crambin = """
  chain,number,name,n_x,n_y,n_z,ca_x,ca_y,ca_z,c_x,c_y,c_z
  A,1,THR,17.047,14.099,3.625,16.967,12.784,4.338,15.685,12.755,5.133
  A,2,THR,15.115,11.555,5.265,13.856,11.469,6.066,14.164,10.785,7.379
  A,3,CYS,13.488,11.241,8.417,13.660,10.707,9.787,12.269,10.431,10.323
  A,4,CYS,12.019,9.272,10.928,10.646,8.991,11.408,10.654,8.793,12.919
  A,5,PRO,9.561,9.108,13.563,9.448,9.034,15.012,9.288,7.670,15.606
  """

pub const crambin_references = "phi,psi\n-105,145\n-105,145\n-115,155\n"

// What the command says of them with `--bins 36`.
pub const crambin_messages = """
  5 residues: 3 plotted, including 1 outlier, and 2 not plotted
  Warning: the 90% region holds every reference, so there are too few of them, too little smoothing or too few bins to place its edge

  """

// These angles were checked by a separate calculation, with the arccosine formula.
pub const crambin_listing = """
  chain,number,name,phi,psi,status,region,reason
  A,1,THR,,,not plotted,,"first in its chain, so it has no phi"
  A,2,THR,-107.83,144.35,inside,50%,
  A,3,CYS,-131.17,133.29,outlier,,
  A,4,CYS,-118.90,151.20,inside,90%,
  A,5,PRO,,,not plotted,,"last in its chain, so it has no psi"

  """

// Its leucine is far from both a helix and a sheet.
pub const strained_leucine = """
  chain,number,name,n_x,n_y,n_z,ca_x,ca_y,ca_z,c_x,c_y,c_z
  A,1,MET,2.087,-0.913,0.766,3.538,-1.021,0.856,4.155,-1.310,-0.508
  A,2,ALA,3.497,-2.170,-1.279,3.979,-2.533,-2.606,3.962,-1.333,-3.547
  A,3,LEU,2.865,-0.583,-3.520,2.721,0.593,-4.370,2.935,0.241,-5.839
  A,4,SER,3.992,0.792,-6.426,4.310,0.538,-7.826,5.733,0.013,-7.982
  A,5,THR,5.889,-1.024,-8.798,7.198,-1.621,-9.035,8.169,-0.605,-9.628
  """

pub const helix_and_sheet = "phi,psi\n-64,-44\n-66,-46\n-124,134\n-126,136\n"

// As it's judged by those references, unsmoothed, with 36 bins and a share of 100%.
pub const strained_leucine_listing = """
  chain,number,name,phi,psi,status,region,reason
  A,1,MET,,,not plotted,,"first in its chain, so it has no phi"
  A,2,ALA,-64.94,-45.02,inside,100%,
  A,3,LEU,55.01,-115.03,outlier,,
  A,4,SER,-124.98,135.01,inside,100%,
  A,5,THR,,,not plotted,,"last in its chain, so it has no psi"

  """

pub const mostly_helix = "phi,psi\n-64.00,-44.00\n-66.00,-46.00\n-65.00,-43.00\n-124.00,134.00\n"

pub const with_glycines = """
  chain,number,name,n_x,n_y,n_z,ca_x,ca_y,ca_z,c_x,c_y,c_z
  A,1,MET,2.087,-0.913,0.766,3.538,-1.021,0.856,4.149,-1.383,-0.493
  A,2,SER,3.507,-2.310,-1.198,3.936,-2.685,-2.539,3.901,-1.490,-3.485
  A,3,LYS,2.988,-0.560,-3.222,2.776,0.578,-4.107,3.025,1.896,-3.381
  A,4,GLY,3.747,2.800,-4.035,4.020,4.116,-3.471,4.981,4.021,-2.290
  A,5,GLY,5.715,2.915,-2.218,6.761,2.754,-1.216,7.867,3.788,-1.401
  A,6,ALA,8.247,4.022,-2.653,9.279,5.002,-2.970,8.848,6.407,-2.562
  """

pub const earlier_results = """
  chain,number,name,phi,psi,status,region,reason,class,omega
  A,1,MET,,,not plotted,,"first in its chain, so it has no phi",,
  A,2,ALA,-62.99,-42.00,inside,50%,,general,177.01
  A,3,ALA,-63.00,-42.00,inside,50%,,general,177.01
  A,4,ALA,-63.04,-41.97,inside,50%,,general,177.04
  A,5,ALA,-63.04,-41.94,inside,50%,,general,177.00
  A,6,LEU,-120.03,135.07,inside,90%,,general,-176.03
  A,7,GLY,59.92,35.04,not plotted,,there are no glycine references,glycine,175.03
  A,8,GLY,60.00,34.99,not plotted,,there are no glycine references,glycine,178.00
  A,9,ALA,,,not plotted,,"last in its chain, so it has no psi",,
  """
