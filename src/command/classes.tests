// How the command judges residues with --classes.
import server/scenarios
import ./fixtures { earlier_results, with_glycines }
import ./scenes { list_and_draw, unsmoothed, with_inputs }

fn twenty_references(class: Str, commonest: Str, common: Str) -> Text {
  counts = [(commonest, 10), (common, 7), ("-120,-120", 2), ("120,-120", 1)]
  counts.map(((pair, count)) => "{pair},{class}\n".repeat(count)).join("")
}

const six_classes: Text = "phi,psi,class\n"
  + twenty_references("general", "-63,-42", "-120,135").repeat(2)
  + twenty_references("glycine", "100,170", "60,35")
  + twenty_references("ile-val", "-120,135", "-63,-42")
  + twenty_references("pre-proline", "-65,145", "-120,135")
  + twenty_references("trans-proline", "-65,145", "-63,-42")
  + twenty_references("cis-proline", "-65,145", "-95,5")

test "each of the six classes is judged by its own references" with scenarios {
  model = """
    chain,number,name,n_x,n_y,n_z,ca_x,ca_y,ca_z,c_x,c_y,c_z
    A,1,MET,2.087,-0.913,0.766,3.538,-1.021,0.856,4.149,-1.383,-0.493
    A,2,ALA,3.507,-2.310,-1.198,3.936,-2.685,-2.539,3.831,-1.508,-3.502
    A,3,GLY,2.739,-0.758,-3.395,2.463,0.332,-4.323,2.354,-0.179,-5.756
    A,4,LEU,1.812,-1.382,-5.910,1.610,-1.968,-7.230,2.933,-2.121,-7.973
    A,5,VAL,3.993,-2.422,-7.230,5.288,-2.722,-7.828,5.217,-3.973,-8.698
    A,6,ILE,4.517,-4.990,-8.206,4.424,-6.266,-8.907,2.977,-6.603,-9.249
    A,7,SER,2.754,-7.052,-10.479,1.452,-7.571,-10.881,1.084,-8.816,-10.080
    A,8,PRO,2.061,-9.695,-9.880,1.809,-10.992,-9.263,1.305,-10.834,-7.833
    A,9,TYR,1.913,-9.911,-7.095,1.458,-9.584,-5.749,0.063,-8.967,-5.772
    A,10,PRO,-0.730,-9.271,-4.751,-0.249,-10.039,-3.609,0.182,-11.441,-4.029
    A,11,GLY,-0.609,-12.062,-4.897,-0.278,-13.379,-5.429,-1.051,-14.476,-4.705
    A,12,LYS,-0.985,-15.691,-5.240,-1.713,-16.819,-4.670,-0.760,-17.932,-4.248
    A,13,ALA,-0.985,-18.476,-3.056,-0.161,-19.564,-2.542,-0.277,-20.805,-3.420
    """
  listed = """
    chain,number,name,phi,psi,status,region,reason,class,omega
    A,1,MET,,,not plotted,,"first in its chain, so it has no phi",,
    A,2,ALA,-62.97,-42.02,inside,50%,,general,175.99
    A,3,GLY,60.04,35.00,inside,90%,,glycine,-175.03
    A,4,LEU,60.03,34.98,outlier,,,general,177.98
    A,5,VAL,-62.98,-42.02,inside,90%,,ile-val,174.00
    A,6,ILE,-119.95,135.02,inside,50%,,ile-val,-176.98
    A,7,SER,-63.04,-42.01,outlier,,,pre-proline,172.01
    A,8,PRO,-63.00,-41.99,inside,90%,,trans-proline,-173.01
    A,9,TYR,-64.91,144.97,inside,50%,,pre-proline,174.96
    A,10,PRO,-62.99,-42.02,outlier,,,cis-proline,5.98
    A,11,GLY,100.02,170.01,inside,50%,,glycine,176.99
    A,12,LYS,-120.05,135.03,inside,90%,,general,-178.01
    A,13,ALA,,,not plotted,,"last in its chain, so it has no psi",,

    """
  with_inputs(model, six_classes, () => {
    result = list_and_draw("--classes {unsmoothed(bins: 4, shares: "50,90")}")
    expect result.stdout == listed
    expect result.stderr.contains("\nWithin 90%: 72.73% of the plotted residues (8 of 11)\n")
  })
}

test "a residue takes the first class that fits, in any letter case" with scenarios {
  model = """
    chain,number,name,n_x,n_y,n_z,ca_x,ca_y,ca_z,c_x,c_y,c_z
    A,1,ALA,2.087,-0.913,0.766,3.538,-1.021,0.856,4.149,-1.383,-0.493
    A,2,GLY,3.507,-2.310,-1.198,3.936,-2.685,-2.539,4.745,-3.978,-2.518
    A,3,PRO,5.011,-4.524,-3.700,5.681,-5.813,-3.816,7.106,-5.745,-3.278
    A,4,pro,7.555,-6.836,-2.666,8.914,-6.916,-2.144,9.943,-6.806,-3.265
    A,5,V,9.672,-7.478,-4.379,10.504,-7.355,-5.569,9.697,-6.835,-6.755
    A,6,P,10.269,-5.878,-7.479,11.511,-5.239,-7.060,11.318,-4.453,-5.768
    A,7,i,12.348,-4.443,-4.928,12.361,-3.594,-3.742,13.533,-2.619,-3.776
    A,8,g,13.259,-1.361,-3.445,14.250,-0.300,-3.580,14.707,-0.153,-5.028
    A,9,MSE,13.784,-0.369,-5.959,12.395,-0.642,-5.612,11.953,-2.005,-6.134
    A,10,Val,11.266,-2.764,-5.287,10.694,-4.042,-5.694,9.178,-4.046,-5.523
    A,11,PRO,8.475,-4.549,-6.532,7.024,-4.671,-6.469,6.600,-5.661,-5.390
    """
  listed = """
    chain,number,name,phi,psi,status,region,reason,class,omega
    A,1,ALA,,,not plotted,,"first in its chain, so it has no phi",,
    A,2,GLY,99.99,169.95,inside,50%,,glycine,175.99
    A,3,PRO,-64.95,144.97,inside,50%,,trans-proline,-174.99
    A,4,pro,-63.07,-41.92,inside,90%,,trans-proline,178.04
    A,5,V,-120.04,135.00,inside,90%,,pre-proline,173.97
    A,6,P,-65.03,145.00,inside,50%,,cis-proline,-7.97
    A,7,i,-120.00,135.04,inside,50%,,ile-val,172.02
    A,8,g,59.98,35.02,inside,90%,,glycine,-173.01
    A,9,MSE,-119.97,135.02,inside,90%,,general,3.98
    A,10,Val,-120.03,135.03,inside,90%,,pre-proline,175.04
    A,11,PRO,,,not plotted,,"last in its chain, so it has no psi",,

    """
  respelled = six_classes.replace("glycine", "Glycine").replace("ile-val", " ILE-VAL ")
  with_inputs(model, respelled, () => {
    result = list_and_draw("--classes {unsmoothed(bins: 4, shares: "50,90")}")
    expect result.stdout == listed
    expect result.stderr.contains("\nOutliers: 0.00% of the plotted residues (0 of 9)\n")
  })
}

test "a modified proline is judged as a general residue, and 99,8 is two shares" with scenarios {
  model = """
    chain,number,name,n_x,n_y,n_z,ca_x,ca_y,ca_z,c_x,c_y,c_z
    A,1,MET,2.087,-0.913,0.766,3.535,-1.077,0.791,4.060,-1.552,-0.560
    A,2,ALA,3.380,-2.536,-1.140,3.737,-3.038,-2.461,2.546,-2.985,-3.412
    A,3,HYP,2.788,-2.509,-4.629,1.718,-2.304,-5.598,1.077,-3.628,-6.001
    A,4,GLY,1.913,-4.625,-6.271,1.430,-5.954,-6.627,2.020,-7.019,-5.709
    A,5,THR,1.171,-7.930,-5.244,1.625,-9.074,-4.464,2.505,-9.998,-5.300
    """
  references = """
    phi,psi,class
    -64.00,-44.00,general
    -66.00,-46.00,general
    -65.00,-43.00,general
    -124.00,134.00,general
    -64.00,-44.00,glycine
    -66.00,-46.00,glycine
    -64.00,-44.00,pre-proline
    -66.00,-46.00,pre-proline
    -64.00,-44.00,trans-proline
    -66.00,-46.00,trans-proline
    """
  listed = """
    chain,number,name,phi,psi,status,region,reason,class,omega
    A,1,MET,,,not plotted,,"first in its chain, so it has no phi",,
    A,2,ALA,-125.07,134.99,inside,99%,,general,176.98
    A,3,HYP,-64.97,-45.01,inside,8%,,general,-174.97
    A,4,GLY,-125.02,134.96,outlier,,,glycine,178.03
    A,5,THR,,,not plotted,,"last in its chain, so it has no psi",,

    """
  with_inputs(model, references, () => {
    result = list_and_draw("--classes {unsmoothed(bins: 36, shares: "99,8")}")
    expect result.stdout == listed
    expect result.stderr.contains("\nWithin 8%: 33.33% of the plotted residues (1 of 3)\n")
  })
}

test "a proline is trans from 90 degrees on, and without omega" with scenarios {
  model = """
    chain,number,name,n_x,n_y,n_z,ca_x,ca_y,ca_z,c_x,c_y,c_z
    A,1,ALA,2.087,-0.913,0.766,3.538,-1.021,0.856,4.145,-1.431,-0.481
    A,2,PRO,5.323,-0.894,-0.781,6.576,-1.536,-0.401,6.733,-1.584,1.115
    A,3,PRO,6.357,-0.496,1.779,4.993,-0.329,2.266,4.002,-0.238,1.111
    A,4,PRO,4.362,0.531,0.089,4.027,1.950,0.042,2.519,2.157,-0.045
    A,5,PRO,1.856,1.322,-0.838,1.635,1.617,-2.249,0.743,2.842,-2.423
    A,6,ALA,-0.302,2.927,-1.607,,,,-1.183,4.763,-0.224
    A,7,PRO,-1.074,6.087,-0.213,-1.015,6.861,-1.447,0.223,6.506,-2.262
    A,8,ALA,1.353,6.354,-1.578,2.079,7.210,-2.837,3.089,4.610,-1.605
    A,9,PRO,3.488,3.672,-2.459,3.503,3.904,-3.898,2.097,4.159,-4.431
    A,10,ALA,1.135,3.381,-3.944,-0.258,3.550,-4.338,-0.790,4.915,-3.915
    """
  listed = """
    chain,number,name,phi,psi,status,region,reason,class,omega
    A,1,ALA,,,not plotted,,"first in its chain, so it has no phi",,
    A,2,PRO,-64.98,-40.82,outlier,,,cis-proline,89.99
    A,3,PRO,-64.95,-43.81,inside,90%,,trans-proline,90.00
    A,4,PRO,-65.00,-40.38,outlier,,,cis-proline,-89.99
    A,5,PRO,-65.02,-42.02,inside,90%,,trans-proline,-90.00
    A,6,ALA,,,not plotted,,missing CA,,
    A,7,PRO,-63.01,-41.98,inside,90%,,trans-proline,
    A,8,ALA,,,not plotted,,chain break: its CA and C are 3.05 Å apart,,
    A,9,PRO,-63.00,-41.97,inside,90%,,trans-proline,
    A,10,ALA,,,not plotted,,"last in its chain, so it has no psi",,

    """
  with_inputs(model, six_classes, () => {
    result = list_and_draw("--classes {unsmoothed(bins: 4, shares: "50,90")}")
    expect result.stdout == listed
    expect result.stderr.contains("\nOutliers: 33.33% of the plotted residues (2 of 6)\n")
  })
}

test "a residue whose class has no references keeps its angles" with scenarios {
  model = """
    chain,number,name,n_x,n_y,n_z,ca_x,ca_y,ca_z,c_x,c_y,c_z
    A,1,ALA,2.087,-0.913,0.766,3.538,-1.021,0.856,4.149,-1.383,-0.493
    A,2,GLY,3.507,-2.310,-1.198,3.936,-2.685,-2.539,5.023,-3.754,-2.492
    A,3,ASN,5.496,-4.163,-3.665,6.458,-5.254,-3.765,5.756,-6.608,-3.796
    A,4,GLY,6.537,-7.670,-3.958,5.997,-9.025,-3.963,5.354,-9.366,-2.623
    A,5,ALA,6.008,-8.963,-1.538,5.441,-9.110,-0.203,4.155,-8.304,-0.058
    A,6,VAL,4.158,-7.090,-0.599,3.016,-6.193,-0.476,2.455,-5.823,-1.845
    A,7,THR,1.132,-5.867,-1.968,0.458,-5.374,-3.163,-0.511,-4.246,-2.824
    A,8,PRO,-0.478,-3.185,-3.623,0.505,-3.061,-4.693,1.920,-2.960,-4.132
    A,9,ALA,2.878,-3.538,-4.849,4.276,-3.495,-4.435,4.800,-2.063,-4.409
    """
  listed = """
    chain,number,name,phi,psi,status,region,reason,class,omega
    A,1,ALA,,,not plotted,,"first in its chain, so it has no phi",,
    A,2,GLY,85.53,-179.49,inside,50%,,glycine,175.99
    A,3,ASN,85.45,176.53,outlier,,,general,-175.00
    A,4,GLY,-62.54,-41.56,outlier,,,glycine,178.04
    A,5,ALA,-62.42,-41.55,inside,50%,,general,173.98
    A,6,VAL,-119.95,135.04,not plotted,,there are no ile-val references,ile-val,-177.02
    A,7,THR,-120.05,135.03,not plotted,,there are no pre-proline references,pre-proline,171.96
    A,8,PRO,-65.01,145.00,not plotted,,there are no cis-proline references,cis-proline,-4.94
    A,9,ALA,,,not plotted,,"last in its chain, so it has no psi",,

    """
  two_classes = "phi,psi,class\n"
    + "-63,-42,general\n85,176,glycine\n".repeat(4)
    + "-70,-30,general\n90,-178,glycine\n".repeat(3)
    + "-55,-50,general\n75,168,glycine\n".repeat(2)
    + "-90,0,general\n120,140,glycine\n"
  with_inputs(model, two_classes, () => {
    result = list_and_draw("--classes --shares 50,90")
    expect result.stdout == listed
    expect result.stderr.contains("\nWithin 90%: 50.00% of the plotted residues (2 of 4)\n")
  })
}

test "earlier results serve as references for their classes" with scenarios {
  listed = """
    chain,number,name,phi,psi,status,region,reason,class,omega
    A,1,MET,,,not plotted,,"first in its chain, so it has no phi",,
    A,2,SER,-59.98,-29.99,inside,80%,,general,175.99
    A,3,LYS,-119.97,134.98,outlier,,,general,-175.00
    A,4,GLY,70.03,19.96,inside,80%,,glycine,177.97
    A,5,GLY,-62.97,-42.02,outlier,,,glycine,174.01
    A,6,ALA,,,not plotted,,"last in its chain, so it has no psi",,

    """
  with_inputs(with_glycines, earlier_results, () => {
    result = list_and_draw("--classes {unsmoothed(bins: 4, shares: "80")}")
    expect result.stdout == listed
    expect result.stderr == """
      6 residues: 4 plotted, including 2 outliers, and 2 not plotted
      Within 80%: 50.00% of the plotted residues (2 of 4)
      Outliers: 50.00% of the plotted residues (2 of 4)
      Warning (general): judged by the others alone, 100.00% of the references (5 of 5) are outliers, so there are too few of them or too little smoothing
      Warning (glycine): the 80% region holds every reference, so there are too few of them, too little smoothing or too few bins to place its edge

      """
  })
}
