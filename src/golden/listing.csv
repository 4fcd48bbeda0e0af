chain,number,name,phi,psi,status,region,reason
,1,MET,,,not plotted,,"first in its chain, so it has no phi"
,2,ALA,-60.04,-44.96,inside,40%,
,3,GLY,-119.95,-170.00,inside,90%,
,4,PRO,-69.98,149.98,inside,65%,
,5,SER,64.97,-109.95,outlier,,
,6,LEU,,,not plotted,,the next residue is missing N
,7,VAL,,,not plotted,,"missing N, C"
,8,THR,,,not plotted,,the previous residue is missing C
,9,LYS,,,not plotted,,chain break: its C and the next N are 4.19 Å apart
,13,TYR,,,not plotted,,chain break: the previous C and its N are 4.19 Å apart
,14,ASN,-60.02,-45.00,inside,40%,
,15,HIS,,,not plotted,,too close for a bond: its N and CA are 0.35 Å apart
,16,PHE,,,not plotted,,chain break: its CA and C are 3.66 Å apart
,17,TRP,,,not plotted,,"three of its atoms are in a line, so a twist is undefined"
,18,CYS,,,not plotted,,"last in its chain, so it has no psi"
