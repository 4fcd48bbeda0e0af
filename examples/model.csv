chain,number,name,n_x,n_y,n_z,ca_x,ca_y,ca_z,c_x,c_y,c_z
A,1,ILE,2.083,-0.916,0.768,3.535,-1.033,0.866,4.159,-1.232,-0.505
A,2,PHE,3.724,-2.281,-1.197,4.234,-2.596,-2.528,3.920,-1.479,-3.510
A,3,PHE,2.652,-1.082,-3.555,2.205,-0.019,-4.450,2.824,1.315,-4.063
A,4,HIS,3.127,2.131,-5.069,3.726,3.443,-4.847,2.866,4.284,-3.918
A,5,VAL,3.522,5.030,-3.033,2.826,5.887,-2.077,2.048,6.980,-2.792
A,6,SER,2.652,7.537,-3.838,2.024,8.599,-4.619,0.660,8.165,-5.131
A,7,TRP,0.634,7.037,-5.835,-0.605,6.499,-6.389,-1.324,5.628,-5.372
A,8,LEU,-2.651,5.715,-5.364,-3.472,4.937,-4.441,-4.040,3.703,-5.124
A,9,GLY,-4.068,3.734,-6.453,-4.586,2.620,-7.242,-5.865,2.069,-6.632
A,10,LYS,-6.912,2.889,-6.632,-8.204,2.494,-6.079,-9.300,3.452,-6.517
A,11,GLY,-10.548,3.051,-6.295,-11.700,3.868,-6.663,-11.488,4.533,-8.013
A,12,TRP,-12.586,4.950,-8.637,-12.533,5.605,-9.941,-11.977,7.015,-9.820
A,13,HIS,-11.034,7.347,-10.696,-10.410,8.667,-10.699,-10.541,9.329,-12.060
A,14,MET,-10.873,10.617,-12.053,-11.034,11.382,-13.286,-9.688,11.844,-13.821
A,15,THR,-9.646,12.141,-15.116,-8.421,12.598,-15.766,-8.665,13.875,-16.552
A,16,PHE,-7.875,14.903,-16.254,-7.996,16.192,-16.929,-6.795,16.453,-17.824
A,17,LEU,-7.050,17.055,-18.982,-5.995,17.368,-19.940,-5.413,18.748,-19.678
A,18,PHE,-6.183,19.584,-18.988,-5.755,20.941,-18.662,-5.094,20.991,-17.295
A,19,ALA,-3.890,21.554,-17.249,-3.137,21.671,-16.003,-2.996,23.126,-15.586
A,20,HIS,-2.975,23.357,-14.277,-2.844,24.705,-13.731,-1.383,25.079,-13.546
A,21,ILE,-1.055,26.327,-13.866,0.312,26.825,-13.739,0.624,27.196,-12.299
A,22,PHE,-0.422,27.486,-11.531,-0.272,27.859,-10.127,-1.430,27.329,-9.296
A,23,TYR,-1.098,26.616,-8.224,-2.105,26.044,-7.334,-3.006,27.128,-6.764
A,24,ARG,-4.274,27.102,-7.163,-5.252,28.080,-6.697,-4.885,29.480,-7.161
A,25,TYR,-4.516,30.332,-6.208,-4.136,31.709,-6.506,-2.899,32.115,-5.720
A,26,ALA,-2.228,33.163,-6.191,-1.022,33.664,-5.539,-1.371,34.568,-4.368
A,27,THR,-2.562,35.156,-4.420,-3.031,36.050,-3.365,-4.504,35.819,-3.070
A,28,VAL,-4.814,35.583,-1.798,-6.188,35.343,-1.369,-6.709,36.505,-0.538
A,29,ILE,-7.661,37.243,-1.100,-8.255,38.390,-0.419,-9.561,38.005,0.257
A,30,ALA,-9.524,37.905,1.583,-10.702,37.544,2.365,-11.818,38.557,2.169
A,31,ILE,-11.457,39.836,2.209,-12.422,40.918,2.036,-12.596,41.263,0.566
A,32,ASN,-11.627,40.854,-0.248,-11.661,41.114,-1.684,-12.784,40.338,-2.352
A,33,ILE,-12.914,39.067,-1.982,-13.949,38.201,-2.540,-15.336,38.707,-2.179
A,34,TRP,-15.408,39.500,-1.114,-16.675,40.060,-0.651,-16.570,41.565,-0.466
A,35,SER,-17.719,42.213,-0.298,-17.770,43.660,-0.109,-17.944,44.012,1.359
A,36,TYR,-17.162,44.983,1.823,-17.220,45.426,3.213,-18.533,46.133,3.505
A,37,GLY,-18.936,46.113,4.772,-20.178,46.752,5.199,-21.302,46.470,4.215
A,38,GLN,-22.474,47.034,4.492,-23.642,46.850,3.635,-23.343,47.277,2.208
A,39,HIS,-22.538,48.327,2.070,-22.164,48.848,0.758,-20.745,48.441,0.395
A,40,GLY,-20.119,47.662,1.272,-18.753,47.194,1.055,-17.767,48.350,1.106
A,44,SER,-17.640,47.150,-6.677,-19.046,47.301,-7.040,-19.950,46.989,-5.859
A,45,ARG,-19.754,45.813,-5.269,-20.548,45.380,-4.123,-19.768,45.539,-2.828
A,46,THR,-20.489,45.792,-1.740,-19.874,45.968,-0.428,-20.223,44.813,0.497
A,47,TYR,-19.603,44.800,1.673,-19.840,43.752,2.662,-21.329,43.554,2.900
A,48,SER,-21.970,44.577,3.458,-23.401,44.528,3.745,-24.208,44.360,2.468
A,49,PHE,-23.773,45.038,1.410,-24.448,44.973,0.117,-23.585,45.574,-0.980
A,50,PHE,-23.808,45.122,-2.211,-23.054,45.609,-3.362,-23.412,47.052,-3.677
A,51,LYS,-24.692,47.380,-3.531,-25.181,48.730,-3.798,-24.505,49.743,-2.888
A,52,ILE,-24.224,50.922,-3.436,-23.576,51.991,-2.681,-24.567,53.089,-2.332
A,53,MET,-24.349,53.728,-1.186,-25.219,54.805,-0.722,-24.660,56.163,-1.112
A,54,VAL,-25.131,56.686,-2.240,-24.684,57.984,-2.737,-25.567,59.103,-2.209
A,55,GLN,-25.802,59.092,-0.900,-26.632,60.105,-0.254,-26.007,61.484,-0.382
A,56,LYS,-24.702,61.559,-0.133,-23.969,62.818,-0.218,-23.880,63.301,-1.657
A,57,LYS,-23.655,62.364,-2.573,-23.546,62.682,-3.994,-24.750,62.162,-4.763
A,58,TRP,-25.468,63.076,-5.409,-26.651,62.721,-6.188,-26.365,61.545,-7.107
A,59,ARG,-26.029,60.405,-6.509,-25.727,59.194,-7.265,-26.044,57.950,-6.452
A,60,CYS,-25.023,57.404,-5.798,-25.180,56.207,-4.977,-24.758,56.472,-3.541
A,61,PRO,-25.163,57.626,-3.018,-24.833,58.013,-1.650,-25.692,57.260,-0.647
A,62,MET,-25.246,57.243,0.606,-25.968,56.558,1.674,-25.458,56.989,3.040
A,63,THR,-26.388,57.288,3.942,-26.045,57.717,5.294,-25.957,56.527,6.237
A,64,ALA,-24.898,56.499,7.042,-24.683,55.417,7.999,-25.862,55.289,8.949
A,65,ARG,-26.350,56.428,9.430,-27.481,56.457,10.354,-28.653,55.661,9.804
A,66,GLN,-28.850,55.744,8.491,-29.938,55.033,7.825,-29.800,53.531,8.010
A,67,ASP,-28.630,53.005,7.655,-28.356,51.576,7.777,-28.470,51.121,9.223
A,68,VAL,-28.009,51.968,10.139,-28.053,51.663,11.566,-29.486,51.481,12.040
A,69,TRP,-30.405,52.206,11.409,-31.821,52.134,11.758,-32.617,51.442,10.663
A,70,ALA,-32.797,50.133,10.812,-33.542,49.339,9.839,-34.981,49.817,9.733
A,71,LYS,-35.544,50.228,10.866,-36.920,50.713,10.914,-37.119,51.883,9.963
A,72,LYS,-36.186,52.830,10.001,-36.246,54.011,9.145,-35.530,53.765,7.827
A,73,GLY,-34.946,52.578,7.693,-34.221,52.204,6.482,-32.740,52.521,6.613
A,74,TRP,-31.983,52.211,5.565,-30.544,52.459,5.550,-30.247,53.948,5.629
A,75,HIS,-29.689,54.371,6.759,-29.348,55.774,6.975,-28.199,56.201,6.076
A,76,THR,-27.217,55.317,5.926,-26.050,55.591,5.092,-26.328,55.245,3.638
A,77,HIS,-27.400,54.491,3.412,-27.788,54.081,2.065,-28.268,55.271,1.251
A,78,LYS,-29.053,56.136,1.889,-29.588,57.325,1.232,-28.678,58.522,1.447
A,79,HIS,-27.524,58.275,2.061,-26.552,59.329,2.335,-25.576,59.483,1.179
A,80,HIS,-25.380,60.724,0.743,-24.470,61.022,-0.360,-23.745,62.337,-0.128
A,81,ILE,-22.433,62.326,-0.343,-21.608,63.516,-0.160,-22.058,64.638,-1.083
A,82,ALA,-22.186,64.320,-2.368,-22.610,65.296,-3.367,-23.978,64.942,-3.927
A,83,CYS,-24.814,65.961,-4.112,-26.160,65.770,-4.643,-26.116,65.165,-6.037
A,84,TYR,-25.342,65.790,-6.920,-25.204,65.322,-8.296,-24.601,63.927,-8.338
A,85,CYS,-23.496,63.747,-7.620,-22.808,62.460,-7.566,-22.144,62.141,-8.896
A,86,LEU,-21.556,63.162,-9.513,-20.879,63.003,-10.797,-19.798,61.939,-10.715
A,87,ARG,-19.076,61.926,-9.598,-18.004,60.959,-9.381,-18.539,59.536,-9.411
A,88,VAL,-19.768,59.366,-8.933,-20.410,58.055,-8.900,-20.563,57.487,-10.301
A,89,SER,-20.001,56.301,-10.515,-20.068,55.635,-11.812,-21.477,55.144,-12.100
A,90,ASN,-21.942,55.389,-13.322,-23.279,54.976,-13.738,-23.441,53.468,-13.631
B,1,ILE,-22.469,52.737,-14.170,-22.492,51.278,-14.142,-21.106,50.717,-13.870
B,2,PHE,-21.063,49.550,-13.233,-19.801,48.892,-12.906,-19.569,47.685,-13.799
B,3,SER,-18.491,47.733,-14.577,-18.143,46.645,-15.485,-17.873,45.360,-14.718
B,4,CYS,-18.014,44.230,-15.406,-17.787,42.922,-14.799,-16.326,42.741,-14.423
B,5,PHE,-15.440,43.022,-15.375,-14.002,42.894,-15.157,-13.552,43.748,-13.983
B,6,GLN,-14.020,44.992,-13.953,-13.671,45.925,-12.885,-14.027,45.351,-11.523
B,7,THR,-15.189,44.710,-11.446,-15.660,44.109,-10.202,-16.510,42.879,-10.479
B,8,GLY,-16.426,41.899,-9.584,-17.186,40.660,-9.720,-16.871,39.971,-11.038
B,9,VAL,-15.641,40.149,-11.511,-15.199,39.548,-12.765,-14.066,38.562,-12.528
B,10,HIS,-13.922,37.608,-13.443,-12.877,36.593,-13.344,-12.010,36.581,-14.592
B,11,MET,-10.746,36.964,-14.428,-9.799,37.002,-15.538,-9.714,35.651,-16.229
B,12,LEU,-9.684,34.588,-15.429,-9.603,33.228,-15.954,-8.222,32.944,-16.522
B,13,GLN,-7.815,33.754,-17.496,-6.512,33.600,-18.135,-5.386,33.877,-17.152
B,14,ASP,-5.653,34.761,-16.195,-4.667,35.125,-15.182,-5.197,34.853,-13.783
B,15,PRO,-4.562,33.910,-13.093,-4.961,33.543,-11.737,-5.005,34.764,-10.833
B,16,ARG,-6.067,34.863,-10.038,-6.242,35.982,-9.117,-5.174,35.969,-8.035
B,17,PHE,-4.720,34.772,-7.677,-3.695,34.608,-6.652,-2.737,33.484,-7.014
B,18,ARG,-1.561,33.497,-6.392,-0.543,32.481,-6.640,-0.489,31.474,-5.503
B,19,ASP,0.042,30.290,-5.797,0.158,29.227,-4.803,1.603,29.045,-4.366
B,20,CYS,1.793,28.785,-3.076,3.126,28.587,-2.515,3.937,27.622,-3.364
B,21,GLY,3.448,26.390,-3.473,4.121,25.357,-4.257,5.580,25.230,-3.851
B,22,PHE,6.025,23.991,-3.656,7.404,23.718,-3.263,8.384,24.398,-4.205
B,23,GLY,8.161,24.222,-5.505,9.020,24.816,-6.525,10.383,24.143,-6.547
B,24,SER,10.462,22.966,-5.934,11.708,22.206,-5.876,11.471,20.744,-6.221
B,25,LEU,12.430,20.148,-6.923,12.337,18.747,-7.324,13.589,17.983,-6.926
B,26,GLU,13.409,16.715,-6.566,14.521,15.861,-6.159,15.419,15.536,-7.342
B,27,HIS,14.820,15.469,-8.528,15.557,15.166,-9.751,15.351,16.252,-10.794
B,28,PRO,16.437,16.634,-11.461,16.389,17.667,-12.491,15.562,17.210,-13.682
B,29,THR,15.007,18.174,-14.411,14.187,17.883,-15.583,15.000,17.171,-16.653
B,30,VAL,16.084,17.810,-17.083,16.959,17.246,-18.107,17.485,15.884,-17.684
B,31,PHE,16.907,14.832,-18.258,,,,18.563,13.077,-18.717
B,32,ALA,18.987,13.956,-19.621,20.177,13.718,-20.433,21.397,13.488,-19.556
B,33,CYS,21.743,14.497,-18.761,22.893,14.416,-17.865,22.697,13.327,-16.824
B,34,SER,21.558,13.373,-16.138,21.235,12.391,-15.107,20.909,11.041,-15.724
B,35,ALA,20.437,11.066,-16.967,20.082,9.845,-17.685,20.613,9.876,-19.108
B,36,VAL,20.723,8.697,-19.715,21.218,8.574,-21.083,20.280,9.256,-22.065
B,37,TRP,18.989,8.960,-21.940,17.974,9.540,-22.815,17.554,10.916,-22.324
B,38,VAL,17.613,11.109,-21.009,17.239,12.380,-20.396,18.059,13.524,-20.972
B,39,TYR,19.375,13.336,-21.011,20.285,14.349,-21.537,20.045,14.579,-23.020
B,40,TYR,19.604,13.530,-23.709,19.330,13.605,-25.141,18.362,14.735,-25.452
B,41,LEU,17.233,14.745,-24.749,16.211,15.770,-24.941,16.459,16.963,-24.034
B,42,GLU,16.759,16.682,-22.769,17.022,17.727,-21.785,18.031,17.259,-20.749
B,43,SER,18.730,18.214,-20.142,19.733,17.911,-19.125,19.077,17.480,-17.824
B,44,GLY,17.793,17.797,-17.685,17.034,17.447,-16.488,17.958,16.974,-15.377
B,45,LEU,18.315,17.894,-14.485,19.197,17.582,-13.364,18.514,17.868,-12.037
B,46,PHE,18.236,16.807,-11.284,17.580,16.930,-9.985,18.129,15.911,-9.000
B,47,ALA,17.946,16.189,-7.712,18.420,15.300,-6.654,17.833,13.907,-6.810
B,48,VAL,18.709,12.920,-6.977,18.289,11.532,-7.140,17.653,11.002,-5.865
B,49,GLN,18.391,11.095,-4.763,17.908,10.627,-3.467,16.766,11.496,-2.965
B,50,SER,16.868,12.797,-3.221,15.846,13.751,-2.798,14.878,14.049,-3.932
B,51,GLN,13.590,14.096,-3.601,12.549,14.373,-4.586,12.809,15.690,-5.300
B,52,PHE,13.210,16.699,-4.532,13.497,18.021,-5.081,14.962,18.144,-5.467
B,53,TYR,15.208,18.410,-6.747,16.567,18.556,-7.260,16.758,19.913,-7.918
B,54,ASN,18.003,20.381,-7.936,18.336,21.670,-8.535,17.943,21.707,-10.002
B,55,THR,18.332,20.668,-10.736,18.025,20.569,-12.160,16.765,19.751,-12.391
B,56,VAL,15.741,20.398,-12.940,14.469,19.740,-13.218,14.129,19.814,-14.698
B,57,VAL,13.840,18.659,-15.289,13.495,18.579,-16.706,12.167,19.264,-16.982
B,58,LYS,11.192,19.020,-16.110,9.864,19.610,-16.250,9.707,20.819,-15.342
B,59,HIS,10.772,21.145,-14.615,10.765,22.282,-13.700,10.702,23.595,-14.464
B,60,LYS,10.356,24.666,-13.755,10.255,25.992,-14.356,11.551,26.376,-15.051
B,61,GLY,12.655,26.290,-14.314,13.971,26.627,-14.850,14.087,28.120,-15.112
B,62,THR,13.234,28.896,-14.449,13.230,30.348,-14.602,14.107,31.008,-13.550
B,63,ILE,14.316,32.313,-13.701,15.137,33.078,-12.767,14.281,34.018,-11.933
B,64,THR,14.487,33.983,-10.620,13.738,34.830,-9.696,14.217,36.271,-9.768
B,65,GLU,15.178,36.522,-10.652,15.736,37.860,-10.830,14.932,38.654,-11.847
B,66,PHE,14.140,37.945,-12.646,13.310,38.575,-13.670,12.177,39.368,-13.040
B,67,ALA,11.756,40.428,-13.724,10.676,41.282,-13.241,11.075,41.992,-11.957
B,68,THR,12.376,42.217,-11.796,12.904,42.889,-10.612,12.188,44.208,-10.370
B,69,GLN,12.017,44.983,-11.437,11.347,46.278,-11.354,9.838,46.116,-11.434
B,70,PHE,9.400,44.946,-11.893,7.977,44.650,-12.024,7.322,44.510,-10.659
B,71,LEU,8.087,44.009,-9.694,7.592,43.818,-8.334,7.145,45.138,-7.726
B,72,LYS,6.030,45.098,-7.002,5.483,46.289,-6.358,5.577,46.182,-4.845
B,73,ASN,5.434,47.320,-4.170,5.500,47.368,-2.713,4.131,47.644,-2.113
B,74,LYS,3.852,47.007,-0.980,2.575,47.176,-0.292,2.344,48.632,0.079
B,75,GLU,3.255,49.182,0.877,3.162,50.572,1.315,3.243,51.522,0.132
B,76,PRO,2.318,52.477,0.087,2.273,53.460,-0.992,3.473,54.391,-0.930
B,77,PHE,4.092,54.621,-2.085,5.259,55.494,-2.176,4.898,56.925,-1.814
B,78,LEU,3.762,57.388,-2.328,3.290,58.745,-2.065,3.214,59.015,-0.571
B,79,CYS,2.724,58.029,0.175,2.592,58.148,1.625,3.770,57.501,2.334
B,80,ASN,4.903,58.198,2.337,6.116,57.700,2.980,5.914,57.549,4.479
B,81,ILE,5.177,58.487,5.066,4.900,58.469,6.499,4.025,57.283,6.870
B,82,PHE,3.047,56.990,6.017,2.129,55.877,6.245,2.484,54.690,5.364
B,83,HIS,2.964,53.621,5.993,3.346,52.408,5.275,2.143,51.775,4.596
B,84,GLN,0.989,51.866,5.251,-0.249,51.304,4.719,-0.776,52.141,3.565
B,85,TYR,-0.733,53.460,3.734,-1.205,54.387,2.709,-0.039,55.012,1.962
B,86,GLY,1.172,54.752,2.447,2.383,55.286,1.831,2.926,56.462,2.626
B,87,ASN,4.113,56.926,2.245,4.755,58.051,2.917,3.866,59.284,2.887
B,88,PRO,3.387,59.628,1.695,2.520,60.789,1.516,1.163,60.560,2.160
B,89,GLY,0.827,61.406,3.129,-0.447,61.306,3.837,-0.245,60.781,5.249
B,90,TYR,-1.160,59.920,5.686,-1.094,59.334,7.022,0.151,58.477,7.180
