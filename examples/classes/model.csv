chain,number,name,n_x,n_y,n_z,ca_x,ca_y,ca_z,c_x,c_y,c_z
A,1,ASN,2.083,-0.916,0.768,3.521,-0.913,1.019,3.932,0.307,1.827
A,2,GLY,2.964,0.897,2.524,3.218,2.062,3.367,2.286,2.079,4.567
A,3,TYR,2.577,2.962,5.519,1.712,3.162,6.678,0.349,3.687,6.257
A,4,GLN,0.347,4.573,5.264,-0.866,5.276,4.858,-1.667,4.452,3.863
A,5,LYS,-1.112,3.308,3.474,-1.786,2.393,2.557,-1.688,0.958,3.049
A,6,LEU,-2.840,0.306,3.176,-2.921,-1.004,3.817,-2.077,-2.026,3.074
A,7,THR,-1.443,-2.918,3.829,-0.718,-4.046,3.251,-1.472,-4.629,2.067
A,8,VAL,-0.757,-4.837,0.965,-1.361,-5.333,-0.268,-1.389,-6.852,-0.289
A,9,ASN,-2.570,-7.417,-0.056,-2.773,-8.859,-0.166,-3.086,-9.257,-1.599
A,10,ALA,-2.056,-9.267,-2.440,-2.213,-9.600,-3.853,-2.690,-11.033,-4.025
A,11,GLY,-2.074,-11.946,-3.280,-2.347,-13.373,-3.422,-3.843,-13.642,-3.447
A,12,LEU,-4.551,-13.092,-2.464,-6.010,-13.143,-2.439,-6.605,-12.173,-3.447
A,13,TYR,-7.819,-12.474,-3.899,-8.537,-11.606,-4.827,-9.209,-10.458,-4.091
A,14,ALA,-9.576,-9.421,-4.838,-10.289,-8.277,-4.277,-11.675,-8.679,-3.800
A,15,LEU,-12.345,-9.511,-4.592,-13.703,-9.950,-4.282,-13.722,-10.825,-3.039
A,16,TRP,-14.830,-10.772,-2.305,-15.071,-11.696,-1.201,-15.383,-13.092,-1.716
A,17,GLN,-16.254,-13.162,-2.718,-16.573,-14.424,-3.379,-15.318,-15.082,-3.930
A,18,GLY,-14.432,-14.267,-4.495,-13.201,-14.764,-5.103,-11.989,-14.383,-4.269
A,19,PRO,-10.905,-15.134,-4.440,-9.658,-14.865,-3.730,-9.269,-13.400,-3.846
A,20,ALA,-8.497,-12.923,-2.874,-8.056,-11.531,-2.849,-7.413,-11.140,-4.169
A,21,ALA,-6.669,-12.074,-4.755,-5.929,-11.814,-5.986,-4.860,-10.756,-5.766
A,22,MET,-4.411,-10.631,-4.521,-3.403,-9.639,-4.158,-2.097,-9.897,-4.890
A,23,GLY,-1.845,-11.165,-5.204,-0.553,-11.588,-5.736,0.290,-12.250,-4.658
A,24,ILE,-0.337,-12.534,-3.520,0.335,-13.210,-2.414,1.462,-12.355,-1.857
A,25,CYS,2.694,-12.812,-2.058,3.865,-12.165,-1.473,3.944,-10.705,-1.889
A,26,LEU,3.302,-10.381,-3.008,3.308,-9.021,-3.538,2.508,-8.085,-2.646
A,27,ALA,1.347,-8.555,-2.201,0.480,-7.773,-1.323,1.153,-7.512,0.014
A,28,CYS,0.438,-6.826,0.902,0.936,-6.548,2.247,1.198,-7.837,3.008
A,29,LEU,0.395,-8.858,2.720,0.442,-10.113,3.464,0.701,-11.288,2.536
A,30,LYS,1.656,-12.132,2.916,1.965,-13.342,2.159,1.894,-14.573,3.048
A,31,GLN,1.586,-15.715,2.439,1.408,-16.962,3.178,0.194,-16.886,4.089
A,32,GLN,-0.625,-15.859,3.885,-1.803,-15.632,4.717,-3.067,-16.097,4.012
A,33,CYS,-3.828,-16.956,4.685,-5.086,-17.462,4.145,-6.033,-16.321,3.811
A,34,LYS,-5.998,-15.274,4.631,-6.709,-14.034,4.335,-6.102,-13.332,3.131
A,35,GLU,-4.796,-13.510,2.950,-4.103,-13.003,1.770,-4.552,-13.736,0.517
A,36,ALA,-4.870,-15.018,0.673,-5.308,-15.849,-0.444,-6.642,-15.368,-0.990
A,37,GLY,-7.547,-15.007,-0.084,-8.914,-14.655,-0.454,-9.824,-15.872,-0.401
A,38,PHE,-9.246,-17.017,-0.047,-10.016,-18.239,0.164,-11.032,-18.058,1.279
A,39,THR,-12.086,-18.868,1.245,-13.148,-18.799,2.244,-13.177,-20.058,3.096
A,40,CYS,-12.512,-19.998,4.247,-12.314,-21.176,5.088,-12.680,-20.880,6.533
A,44,HIS,-19.146,-13.647,4.851,-20.580,-13.442,4.669,-20.893,-11.977,4.412
A,45,TRP,-21.987,-11.731,3.697,-22.360,-10.378,3.294,-23.315,-9.755,4.299
A,46,TRP,-22.994,-8.539,4.731,-23.798,-7.834,5.726,-23.738,-8.537,7.072
A,47,GLY,-22.782,-9.453,7.210,-22.474,-10.061,8.501,-23.542,-11.067,8.897
A,48,LEU,-24.502,-11.282,8.002,-25.624,-12.176,8.271,-25.136,-13.544,8.721
A,49,GLY,-24.150,-14.076,8.004,-23.500,-15.325,8.389,-22.904,-15.221,9.784
A,50,THR,-22.171,-14.138,10.025,-21.499,-13.928,11.305,-22.508,-13.796,12.434
A,51,GLU,-23.712,-13.346,12.091,-24.805,-13.251,13.054,-25.856,-14.317,12.792
A,52,PHE,-26.298,-14.975,13.860,-27.297,-16.035,13.757,-28.160,-16.093,15.007
A,53,PRO,-29.428,-16.450,14.825,-30.354,-16.614,15.941,-30.029,-17.865,16.740
A,54,GLY,-29.411,-18.837,16.075,-29.041,-20.097,16.713,-27.882,-19.900,17.676
A,55,MET,-27.021,-18.935,17.363,-25.760,-18.761,18.078,-25.998,-18.219,19.478
A,56,PHE,-26.961,-17.309,19.594,-27.318,-16.721,20.882,-28.159,-17.682,21.706
A,57,ALA,-28.998,-18.455,21.022,-29.937,-19.354,21.687,-29.222,-20.245,22.690
A,58,GLN,-29.766,-20.312,23.901,-29.108,-21.003,25.007,-28.626,-22.380,24.580
A,59,VAL,-27.718,-22.404,23.609,-27.156,-23.654,23.106,-25.752,-23.441,22.564
A,60,LEU,-25.657,-23.251,21.251,-24.400,-22.871,20.613,-24.483,-21.467,20.037
A,61,ASP,-23.351,-20.769,20.035,-23.288,-19.397,19.539,-23.840,-19.303,18.126
A,62,PHE,-24.184,-18.086,17.715,-24.776,-17.852,16.401,-24.115,-16.673,15.707
A,63,TRP,-24.261,-16.617,14.387,-23.607,-15.591,13.579,-23.920,-14.200,14.107
A,64,THR,-25.127,-14.038,14.643,-25.556,-12.763,15.210,-26.017,-12.935,16.649
A,65,ILE,-26.411,-11.827,17.271,-26.825,-11.832,18.671,-28.298,-11.480,18.804
A,66,LEU,-28.994,-12.206,19.674,-30.382,-11.897,20.003,-30.802,-12.585,21.292
A,67,MET,-31.920,-12.135,21.856,-32.388,-12.629,23.148,-32.874,-14.065,23.038
A,68,VAL,-32.471,-14.891,23.999,-32.839,-16.304,24.008,-34.345,-16.476,23.894
A,69,MET,-35.084,-15.579,24.540,-36.542,-15.651,24.563,-37.159,-14.375,24.012
A,70,ILE,-38.111,-14.535,23.097,-38.770,-13.399,22.460,-39.549,-12.581,23.477
A,71,LYS,-40.076,-13.261,24.492,-40.907,-12.618,25.506,-40.056,-12.063,26.636
A,72,ALA,-38.742,-12.062,26.430,-37.801,-11.577,27.436,-37.107,-10.309,26.967
A,73,ALA,-37.192,-9.262,27.783,-36.549,-7.987,27.475,-35.066,-8.177,27.203
A,74,TRP,-34.382,-8.839,28.131,-32.960,-9.132,27.983,-32.711,-10.034,26.786
A,75,PRO,-31.996,-9.505,25.796,-31.577,-10.291,24.639,-30.555,-11.343,25.035
A,76,SER,-30.533,-12.445,24.290,-29.516,-13.478,24.466,-28.302,-13.200,23.594
A,77,ILE,-28.370,-12.114,22.829,-27.286,-11.735,21.927,-26.761,-10.347,22.260
A,78,ASP,-25.661,-10.304,23.005,-25.001,-9.044,23.337,-24.510,-8.339,22.083
A,79,MET,-24.656,-7.017,22.062,-24.106,-6.195,20.988,-23.113,-5.181,21.532
A,80,PRO,-21.879,-5.252,21.042,-20.823,-4.340,21.471,-21.101,-2.923,20.997
A,81,TYR,-22.008,-2.797,20.033,-22.402,-1.494,19.507,-22.931,-0.596,20.613
A,82,MET,-22.465,0.649,20.626,-22.968,1.654,21.559,-23.348,2.932,20.830
A,83,GLY,-24.340,3.637,21.366,-24.869,4.839,20.728,-25.876,4.484,19.647
A,84,GLN,-26.413,3.270,19.727,-27.492,2.841,18.841,-28.844,2.989,19.519
A,85,MET,-29.778,3.633,18.824,-31.105,3.898,19.372,-31.974,2.652,19.321
A,86,GLY,-32.995,2.618,20.172,-33.917,1.487,20.230,-34.794,1.436,18.989
A,87,PHE,-35.324,2.592,18.601,-36.181,2.695,17.424,-35.356,2.911,16.166
A,88,LYS,-34.127,3.386,16.349,-33.240,3.688,15.230,-32.522,2.437,14.750
A,89,GLN,-32.502,2.244,13.435,-31.976,1.019,12.840,-31.174,1.323,11.585
A,90,PHE,-30.097,0.569,11.384,-29.320,0.643,10.150,-30.039,-0.063,9.011
B,1,PRO,-30.098,0.599,7.859,-30.604,-0.017,6.637,-29.537,-0.876,5.978
B,2,ALA,-29.954,-1.676,5.000,-29.024,-2.443,4.178,-28.335,-1.552,3.158
B,3,VAL,-27.026,-1.734,3.013,-26.237,-0.960,2.059,-26.375,-1.524,0.654
B,4,GLY,-26.847,-0.689,-0.267,-27.015,-1.088,-1.661,-27.697,0.008,-2.463
B,5,PRO,-27.777,-0.194,-3.775,-27.091,-1.304,-4.431,-25.599,-1.035,-4.539
B,6,TYR,-24.810,-2.105,-4.510,-23.355,-1.992,-4.480,-22.801,-1.717,-5.868
B,7,VAL,-23.470,-2.260,-6.881,-23.076,-2.048,-8.271,-24.269,-1.634,-9.118
B,8,MET,-24.164,-0.464,-9.741,-25.212,0.040,-10.624,-25.472,-0.927,-11.768
B,9,PHE,-24.397,-1.361,-12.419,-24.500,-2.146,-13.646,-24.241,-3.619,-13.374
B,10,LEU,-25.248,-4.446,-13.638,-25.175,-5.873,-13.338,-24.985,-6.688,-14.607
B,11,ARG,-24.435,-7.889,-14.451,-24.233,-8.799,-15.575,-24.166,-10.242,-15.102
B,12,PRO,-24.805,-11.133,-15.855,-24.784,-12.561,-15.551,-25.627,-12.868,-14.324
B,13,PHE,-25.284,-12.234,-13.207,-26.027,-12.403,-11.961,-25.847,-13.807,-11.407
B,14,CYS,-24.795,-14.483,-11.860,-24.382,-15.756,-11.276,-24.155,-15.620,-9.779
B,15,MET,-23.325,-14.652,-9.400,-23.049,-14.376,-7.994,-24.332,-14.068,-7.237
B,16,LYS,-24.399,-14.529,-5.992,-25.540,-14.252,-5.124,-25.294,-13.011,-4.281
B,17,HIS,-26.335,-12.566,-3.582,-26.196,-11.529,-2.564,-26.270,-12.123,-1.167
B,18,HIS,-25.220,-11.899,-0.381,-25.175,-12.365,1.001,-25.190,-11.195,1.971
B,19,MET,-25.872,-11.380,3.098,-25.955,-10.350,4.130,-24.681,-10.307,4.959
B,20,SER,-24.316,-9.108,5.403,-23.033,-8.886,6.064,-23.228,-8.287,7.447
B,21,SER,-22.337,-8.645,8.368,-22.341,-8.072,9.711,-22.200,-6.560,9.659
B,22,LYS,-21.288,-6.088,8.814,-21.021,-4.659,8.683,-21.528,-4.129,7.352
B,23,ALA,-22.339,-3.077,7.414,-23.031,-2.563,6.235,-22.041,-2.035,5.210
B,24,GLN,-22.508,-1.882,3.974,-21.680,-1.352,2.894,-21.214,0.060,3.207
B,25,ASP,-22.146,0.895,3.657,-21.839,2.277,4.015,-21.548,2.404,5.501
B,26,PHE,-21.934,1.382,6.260,-21.723,1.368,7.704,-20.241,1.427,8.038
B,27,GLY,-19.418,0.912,7.129,-17.967,1.021,7.250,-17.529,2.477,7.265
B,28,VAL,-18.093,3.265,6.355,-17.840,4.702,6.312,-18.214,5.361,7.630
B,29,VAL,-17.199,5.752,8.395,-17.398,6.229,9.760,-17.330,7.747,9.822
B,30,VAL,-18.398,8.358,10.326,-18.513,9.813,10.359,-18.040,10.367,11.694
B,31,GLN,-17.047,11.250,11.639,,,,-17.332,12.702,13.600
B,32,GLY,-18.122,13.468,12.853,-19.072,14.407,13.443,-20.142,13.675,14.236
B,33,THR,-20.655,12.591,13.660,-21.660,11.765,14.322,-21.012,10.784,15.284
B,34,ARG,-19.692,10.881,15.415,-18.959,10.145,16.441,-19.589,10.345,17.809
B,35,ALA,-19.948,11.591,18.109,-20.488,11.946,19.418,-21.785,11.202,19.693
B,36,ALA,-22.628,11.103,18.669,-23.917,10.428,18.791,-24.022,9.274,17.808
B,37,TYR,-24.021,8.054,18.339,-24.026,6.850,17.512,-25.389,6.178,17.538
B,38,GLN,-26.189,6.521,18.543,-27.593,6.121,18.585,-28.505,7.336,18.615
B,39,ASN,-29.652,7.221,17.951,-30.564,8.348,17.782,-31.655,8.329,18.841
B,40,SER,-31.804,7.186,19.504,-32.753,7.049,20.605,-32.040,7.092,21.947
B,41,HIS,-32.646,7.786,22.907,-32.109,7.863,24.262,-32.106,6.496,24.926
B,42,ARG,-30.925,6.059,25.356,-30.759,4.734,25.946,-30.206,4.833,27.359
B,43,ASP,-31.049,4.520,28.338,-30.656,4.571,29.744,-30.096,5.937,30.103
B,44,MET,-30.878,6.978,29.832,-30.401,8.354,29.940,-28.889,8.395,30.096
B,45,ASP,-28.193,8.586,28.979,-26.737,8.485,28.948,-26.093,9.683,29.627
B,46,GLU,-26.609,10.871,29.327,-25.960,12.118,29.719,-26.051,12.331,31.222
B,47,TRP,-27.202,11.984,31.790,-27.459,12.200,33.211,-27.390,10.893,33.983
B,48,LYS,-26.740,10.934,35.143,-26.607,9.758,35.998,-27.767,9.663,36.976
B,49,HIS,-28.166,8.433,37.289,-29.284,8.190,38.196,-28.820,8.187,39.644
B,50,LYS,-27.503,8.177,39.834,-26.913,8.266,41.166,-27.330,9.552,41.862
B,51,ALA,-27.022,10.682,41.231,-27.309,11.992,41.807,-28.598,12.565,41.240
B,52,ILE,-29.223,11.814,40.339,-30.394,12.293,39.609,-31.601,12.398,40.527
B,53,LEU,-31.650,11.525,41.529,-32.813,11.418,42.405,-32.997,12.686,43.223
B,54,CYS,-31.899,13.182,43.785,-31.907,14.445,44.518,-32.893,14.397,45.674
B,55,ASN,-33.320,13.188,46.027,-34.236,12.987,47.146,-33.490,13.000,48.470
B,56,PRO,-34.187,13.407,49.527,-35.560,13.889,49.410,-35.594,15.316,48.889
B,57,MET,-36.744,15.715,48.354,-36.946,17.083,47.885,-36.658,18.086,48.990
B,58,CYS,-37.114,17.769,50.199,-36.790,18.563,51.380,-35.302,18.506,51.684
B,59,SER,-34.693,17.359,51.399,-33.252,17.186,51.562,-32.512,17.552,50.286
B,60,VAL,-31.642,18.553,50.382,-30.853,19.006,49.240,-29.365,18.873,49.519
B,61,ALA,-28.626,18.396,48.522,-27.247,17.959,48.722,-26.333,19.145,48.984
B,62,ALA,-26.930,20.329,49.094,-26.197,21.533,49.471,-25.281,21.988,48.347
B,63,ASP,-25.280,21.231,47.253,-24.331,21.445,46.164,-24.620,22.749,45.438
B,64,TRP,-25.885,22.948,45.080,-26.313,24.165,44.394,-25.681,24.263,43.015
B,65,ASP,-25.072,23.166,42.573,-24.424,23.114,41.266,-24.950,21.950,40.442
B,66,TRP,-26.258,21.952,40.198,-26.888,20.944,39.350,-26.484,21.126,37.896
B,67,THR,-26.070,22.342,37.553,-25.680,22.670,36.185,-24.180,22.901,36.087
B,68,MET,-23.460,21.875,35.641,-22.022,21.982,35.411,-21.730,22.818,34.175
B,69,CYS,-22.656,22.793,33.221,-22.488,23.509,31.961,-23.552,24.582,31.798
B,70,PRO,-23.129,25.760,31.347,-24.031,26.897,31.190,-25.024,26.654,30.065
B,71,VAL,-26.215,27.230,30.203,-27.326,26.936,29.304,-27.399,27.953,28.176
B,72,MET,-27.675,27.467,26.970,-27.591,28.290,25.766,-28.732,29.292,25.712
B,73,CYS,-29.832,28.961,26.381,-30.999,29.837,26.435,-30.772,30.988,27.402
B,74,THR,-30.843,32.209,26.880,-30.770,33.410,27.709,-32.125,33.737,28.314
B,75,ILE,-32.106,34.462,29.429,-33.317,35.060,29.984,-33.144,36.557,30.181
B,76,PHE,-34.049,37.332,29.590,-34.127,38.767,29.848,-32.843,39.465,29.429
B,77,HIS,-32.288,39.036,28.299,-31.056,39.617,27.774,-30.970,39.441,26.266
B,78,SER,-30.686,40.536,25.567,-30.581,40.519,24.111,-29.429,39.637,23.658
B,79,ARG,-29.744,38.647,22.827,-28.788,37.603,22.470,-27.835,38.084,21.387
B,80,GLU,-28.132,39.253,20.826,-27.356,39.798,19.716,-25.918,40.059,20.134
B,81,PRO,-24.988,39.795,19.220,-23.562,39.868,19.524,-23.099,41.313,19.619
B,82,PRO,-22.230,41.584,20.589,-21.671,42.920,20.775,-20.520,43.168,19.814
B,83,GLU,-20.309,44.436,19.472,-19.308,44.813,18.478,-18.345,45.846,19.039
B,84,GLY,-17.055,45.630,18.803,-16.012,46.492,19.353,-15.964,46.390,20.868
B,85,GLU,-16.655,45.389,21.408,-16.751,45.206,22.853,-16.226,43.841,23.266
B,86,GLY,-16.032,43.660,24.569,-15.537,42.397,25.110,-14.069,42.199,24.773
B,87,TYR,-13.379,43.303,24.499,-12.024,43.254,23.958,-11.124,44.263,24.651
B,88,LEU,-9.843,44.245,24.293,-8.893,45.248,24.765,-9.064,46.558,24.012
B,89,GLN,-8.643,47.651,24.641,-8.771,48.981,24.051,-7.693,49.219,23.006
B,90,ALA,-8.110,49.703,21.839,-7.188,49.970,20.739,-6.960,51.463,20.569
