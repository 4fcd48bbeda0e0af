<svg xmlns="http://www.w3.org/2000/svg" width="1100" height="1122" viewBox="0 0 1100 1122">
<title>Ramachandran plot</title>
<style>
text { font: 13px Helvetica, Arial, sans-serif; fill: #26323c }
.title { font-size: 22px; font-weight: bold }
.heading { font-size: 15px; font-weight: bold }
.note { fill: #5b6873 }
.axis { fill: none; stroke: #26323c }
.rule { fill: none; stroke: #26323c; stroke-opacity: 0.12 }
.inside { fill: #14232f; stroke: #fff; stroke-width: 0.7 }
.outlier { fill: #d6301d; stroke: #fff; stroke-width: 0.7 }
.label { fill: #a82112; text-anchor: middle }
.leader { fill: none; stroke: #d6301d; stroke-width: 0.8 }
</style>
<rect width="100%" height="100%" fill="#fff"/>
<text class="title" x="84" y="42">Ramachandran plot</text>
<text class="note" x="84" y="66">15 residues: 5 plotted, including 1 outlier, and 10 not plotted</text>
<svg x="84" y="88" width="720" height="720" viewBox="0 0 10 10">
<path class='region' fill='#cee3f0' d='M1 9H2v1H1zM3 7H4v1H3zM2 6H5v1H2zM3 5H4v1H3zM1 0H4v1H1z'/>
<path class='region' fill='#9fc6e1' d='M3 6H4v1H3zM3 0H4v1H3z'/>
<path class='region' fill='#68a5d0' d='M3 6H4v1H3z'/>
</svg>
<path class="rule" d="M84 88V808M84 808H804"/>
<path class="axis" d="M84 808v6M84 808h-6"/>
<text x="84" y="830" text-anchor="middle">−180°</text>
<text x="74" y="812" text-anchor="end">−180°</text>
<path class="rule" d="M204 88V808M84 688H804"/>
<path class="axis" d="M204 808v6M84 688h-6"/>
<text x="204" y="830" text-anchor="middle">−120°</text>
<text x="74" y="692" text-anchor="end">−120°</text>
<path class="rule" d="M324 88V808M84 568H804"/>
<path class="axis" d="M324 808v6M84 568h-6"/>
<text x="324" y="830" text-anchor="middle">−60°</text>
<text x="74" y="572" text-anchor="end">−60°</text>
<path class="rule" d="M444 88V808M84 448H804"/>
<path class="axis" d="M444 808v6M84 448h-6"/>
<text x="444" y="830" text-anchor="middle">0°</text>
<text x="74" y="452" text-anchor="end">0°</text>
<path class="rule" d="M564 88V808M84 328H804"/>
<path class="axis" d="M564 808v6M84 328h-6"/>
<text x="564" y="830" text-anchor="middle">60°</text>
<text x="74" y="332" text-anchor="end">60°</text>
<path class="rule" d="M684 88V808M84 208H804"/>
<path class="axis" d="M684 808v6M84 208h-6"/>
<text x="684" y="830" text-anchor="middle">120°</text>
<text x="74" y="212" text-anchor="end">120°</text>
<path class="rule" d="M804 88V808M84 88H804"/>
<path class="axis" d="M804 808v6M84 88h-6"/>
<text x="804" y="830" text-anchor="middle">180°</text>
<text x="74" y="92" text-anchor="end">180°</text>
<path class="rule" d="M444 88V808M84 448H804"/>
<rect id="frame" class="axis" x="84" y="88" width="720" height="720"/>
<text class="heading" x="444" y="856" text-anchor="middle">φ (phi)</text>
<text class="heading" transform="translate(30 448) rotate(-90)" text-anchor="middle">ψ (psi)</text>
<g id='labels'>
<path class='leader' d='M573.94 667.9L582.94 667.9'/>
<text class='label' x='603.69' y='671.9'>SER 5</text>
</g>
<g id='marks'>
<path class='inside' transform='translate(323.92 537.92) scale(1)' d='M-3.2 0a3.2 3.2 0 1 0 6.4 0a3.2 3.2 0 1 0-6.4 0z'><title>ALA 2: φ -60.04°, ψ -44.96°</title></path>
<path class='inside' transform='translate(204.1 788) scale(1)' d='M0-5L4.4 2.6H-4.4z'><title>GLY 3: φ -119.95°, ψ -170.00°</title></path>
<path class='inside' transform='translate(304.04 148.04) scale(1)' d='M-3-3h6v6h-6z'><title>PRO 4: φ -69.98°, ψ 149.98°</title></path>
<path class='inside' transform='translate(323.96 538) scale(1)' d='M-3.2 0a3.2 3.2 0 1 0 6.4 0a3.2 3.2 0 1 0-6.4 0z'><title>ASN 14: φ -60.02°, ψ -45.00°</title></path>
<path class='outlier' transform='translate(573.94 667.9) scale(1.4)' d='M-3.2 0a3.2 3.2 0 1 0 6.4 0a3.2 3.2 0 1 0-6.4 0z'><title>SER 5: φ 64.97°, ψ -109.95°</title></path>
</g>
<g id="legend">
<text class='heading' x='832' y='100'>Share of references</text>
<rect x='832' y='112.5' width='16' height='14' fill='#68a5d0'/><text x='856' y='124'>40%</text>
<text class='note' x='832' y='142'>6 references, 2 residues</text>
<rect x='832' y='154.5' width='16' height='14' fill='#9fc6e1'/><text x='856' y='166'>65%</text>
<text class='note' x='832' y='184'>9 references, 3 residues</text>
<rect x='832' y='196.5' width='16' height='14' fill='#cee3f0'/><text x='856' y='208'>90%</text>
<text class='note' x='832' y='226'>12 references, 4 residues</text>
<text class='heading' x='832' y='266'>Residues</text>
<path class='inside' transform='translate(840 285.5) scale(1)' d='M0-5L4.4 2.6H-4.4z'></path>
<text x='856' y='290'>Glycine</text>
<path class='inside' transform='translate(840 309.5) scale(1)' d='M-3-3h6v6h-6z'></path>
<text x='856' y='314'>Proline</text>
<path class='inside' transform='translate(840 333.5) scale(1)' d='M-3.2 0a3.2 3.2 0 1 0 6.4 0a3.2 3.2 0 1 0-6.4 0z'></path>
<text x='856' y='338'>Other residue</text>
<path class='outlier' transform='translate(840 357.5) scale(1.4)' d='M-3.2 0a3.2 3.2 0 1 0 6.4 0a3.2 3.2 0 1 0-6.4 0z'></path>
<text x='856' y='362'>Outlier (off the shading)</text>
<text class='heading' x='832' y='402'>Density</text>
<text class='note' x='832' y='420'>13 references</text>
<text class='note' x='832' y='438'>10 × 10 cells</text>
<text class='note' x='832' y='456'>25° smoothing</text>
<text class='note' x='832' y='474'>Opposite edges are joined</text>
</g>
<g id="lists">
<text class='note' x='84' y='898'>Warning: judged by the others alone, 30.77% of the references (4 of 13) are outliers, so there are too few of them or too little smoothing</text>
<text class='heading' x='84' y='938'>Outliers (1)</text>
<text x='84' y='958'>SER 5: φ 64.97°, ψ -109.95°</text>
<text class='heading' x='84' y='998'>Not plotted (10)</text>
<text x='84' y='1018'>MET 1: first in its chain, so it has no phi</text>
<text x='84' y='1038'>LEU 6: the next residue is missing N</text>
<text x='84' y='1058'>VAL 7: missing N, C</text>
<text x='84' y='1078'>THR 8: the previous residue is missing C</text>
<text x='84' y='1098'>LYS 9: chain break: its C and the next N are 4.19 Å apart</text>
<text x='588' y='1018'>TYR 13: chain break: the previous C and its N are 4.19 Å apart</text>
<text x='588' y='1038'>HIS 15: too close for a bond: its N and CA are 0.35 Å apart</text>
<text x='588' y='1058'>PHE 16: chain break: its CA and C are 3.66 Å apart</text>
<text x='588' y='1078'>TRP 17: three of its atoms are in a line, so a twist is undefined</text>
<text x='588' y='1098'>CYS 18: last in its chain, so it has no psi</text>
</g>
</svg>
