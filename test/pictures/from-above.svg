<svg xmlns="http://www.w3.org/2000/svg" viewBox="0 0 1100 670" width="1100" height="670"
font-family="sans-serif" font-size="14" fill="#222" stroke-linejoin="round">
<rect width="1100" height="670" fill="#fff"/>
<text x="280" y="40" text-anchor="middle" font-size="18">Sheet, 5 by 1</text>
<polygon points="40,256 520,256 520,352 40,352" fill="#fffbf0"/>
<g stroke="#e6dfcc"><polyline points='136,256 136,352'/>
<polyline points='232,256 232,352'/>
<polyline points='328,256 328,352'/>
<polyline points='424,256 424,352'/>
</g>
<polygon points="40,256 520,256 520,352 40,352" fill="none" stroke="#222" stroke-width="1.5"/>
<g stroke-width="2.5"><polyline points='232,256 232,352' stroke='#1f66c1'/>
<polyline points='328,256 328,352' stroke='#c62f3e' stroke-dasharray='6 3'/>
</g>
<g font-size='11' text-anchor='middle'><text x='136' y='308'>1</text>
<text x='280' y='308'>2</text>
<text x='424' y='308'>3</text>
</g>

<text x="820" y="40" text-anchor="middle" font-size="18">Folded, 3 by 1</text>
<g fill="#f3dfae" stroke="#f3dfae"><polygon points='900,224 1060,224 1060,384 900,384'/>
<polygon points='740,224 900,224 900,384 740,384'/>
<polygon points='580,224 740,224 740,384 580,384'/>
</g>
<g fill="#6fa596" stroke="#6fa596"></g>
<g stroke="#4a3b1c" stroke-width="1.5" stroke-linecap="round"><polyline points='580,224 740,224'/>
<polyline points='580,384 740,384'/>
<polyline points='580,224 580,384'/>
<polyline points='740,224 740,384'/>
<polyline points='740,224 1060,224'/>
<polyline points='740,384 1060,384'/>
<polyline points='740,224 740,384'/>
<polyline points='1060,224 1060,384'/>
</g>

<g stroke-width="2.5">
<polyline points='40,580 70,580' stroke='#c62f3e'/>
<text x="78" y="585">mountain</text>
<polyline points='170,580 200,580' stroke='#1f66c1'/>
<text x="208" y="585">valley</text>
<polyline points='280,576 313,576' stroke='#c62f3e' stroke-dasharray='6 3'/>

<polyline points='280,584 313,584' stroke='#1f66c1' stroke-dasharray='6 3'/>
<text x="321" y="585">filled in</text>
<polyline points='400,580 430,580' stroke='#8a8a8a'/>
<text x="438" y="585">left unmarked</text>
</g>
<circle cx="570" cy="580" r="8" fill="#ffd500" fill-opacity="0.7" stroke="#111"
stroke-width="2"><title>trouble</title></circle>
<text x="586" y="585">troublesome point</text>
<rect x="760" y="572" width="24" height="16" fill="#f3dfae" stroke="#4a3b1c"/>
<text x="792" y="585">front</text>
<rect x="850" y="572" width="24" height="16" fill="#6fa596" stroke="#4a3b1c"/>
<text x="882" y="585">back</text>
<text x="40" y="622" font-weight="bold">Every meeting passes the local tests.</text>
<text x="40" y="646">The layers can be stacked without colliding.</text>
</svg>
