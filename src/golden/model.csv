number,name,n_x,n_y,n_z,ca_x,ca_y,ca_z,c_x,c_y,c_z
1,MET,2.083,-0.916,0.768,3.535,-1.033,0.866,4.151,-1.326,-0.492
2,ALA,5.290,-0.695,-0.764,5.993,-0.880,-2.030,6.387,-2.335,-2.227
3,GLY,6.922,-2.942,-1.172,7.346,-4.339,-1.215,6.593,-5.170,-0.190
4,PRO,7.041,-6.407,0.002,6.416,-7.318,0.956,6.674,-6.871,2.385
5,SER,5.732,-7.179,3.272,5.845,-6.814,4.681,5.826,-5.304,4.855
6,LEU,6.973,-4.745,5.229,7.102,-3.305,5.435,6.783,-2.542,4.159
7,VAL,,,,7.108,-2.389,1.745,,,
8,THR,4.965,-3.503,1.605,3.541,-3.631,1.312,2.726,-2.631,2.117
9,LYS,3.046,-2.521,3.403,2.348,-1.601,4.297,2.485,-0.165,3.816
13,TYR,-0.510,2.490,2.567,-0.676,3.800,3.190,-0.703,4.902,2.142
14,ASN,0.223,4.825,1.191,0.317,5.813,0.120,-0.965,5.856,-0.695
15,HIS,-1.479,4.678,-1.036,-1.279,4.878,-0.836,-3.874,5.220,-1.096
16,PHE,-3.985,4.945,0.200,-3.487,3.930,-0.203,-5.005,7.021,1.026
17,TRP,-3.803,7.563,1.197,-3.602,9.009,1.224,-3.398,10.515,1.240
18,CYS,-2.855,11.041,0.146,-2.601,12.473,0.021,-3.890,13.268,0.143
