phi,psi
-60,-45
-60,-45
-60,-45
-60,-45
-60,-45
-60,-45
-70,150
-70,150
-70,150
-120,170
-120,170
-120,-170
60,45
