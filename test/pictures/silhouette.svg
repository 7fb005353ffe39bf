<svg xmlns="http://www.w3.org/2000/svg" viewBox="0 0 1100 670" width="1100" height="670"
font-family="sans-serif" font-size="14" fill="#222" stroke-linejoin="round">
<rect width="1100" height="670" fill="#fff"/>
<text x="280" y="40" text-anchor="middle" font-size="18">Sheet, 4 by 2</text>
<polygon points="40,184 520,184 520,424 40,424" fill="#fffbf0"/>
<g stroke="#e6dfcc"><polyline points='160,184 160,424'/>
<polyline points='280,184 280,424'/>
<polyline points='400,184 400,424'/>
<polyline points='40,304 520,304'/>
</g>
<polygon points="40,184 520,184 520,424 40,424" fill="none" stroke="#222" stroke-width="1.5"/>
<g stroke-width="2.5"><polyline points='40,304 160,304' stroke='#c62f3e'/>
<polyline points='160,304 400,304' stroke='#c62f3e'/>
<polyline points='400,304 520,304' stroke='#c62f3e'/>
<polyline points='160,184 160,304' stroke='#c62f3e'/>
<polyline points='160,304 160,424' stroke='#c62f3e'/>
<polyline points='400,184 400,304' stroke='#1f66c1' stroke-dasharray='6 3'/>
<polyline points='400,304 400,424' stroke='#c62f3e'/>
</g>
<circle cx="160" cy="304" r="8" fill="#ffd500" fill-opacity="0.7" stroke="#111"
stroke-width="2"><title>1,1: 4 mountains and 0 valleys meet, but the counts must differ by 2</title></circle>

<text x="820" y="40" text-anchor="middle" font-size="18">Folded, 2 by 1</text>
<g fill="#f3dfae" stroke="#4a3b1c" stroke-width="4"><polygon points='820,184 1060,184 1060,424 820,424'/>
<polygon points='1060,184 580,184 580,424 1060,424'/>
<polygon points='580,184 820,184 820,424 580,424'/>
</g>
<g fill="#f3dfae"><polygon points='820,184 1060,184 1060,424 820,424'/>
<polygon points='1060,184 580,184 580,424 1060,424'/>
<polygon points='580,184 820,184 820,424 580,424'/>
</g>
<g fill="#b9821f" fill-opacity="0.12" stroke="#4a3b1c" stroke-opacity="0.35"><polygon points='820,184 1060,184 1060,424 820,424'/>
<polygon points='1060,184 580,184 580,424 1060,424'/>
<polygon points='580,184 820,184 820,424 580,424'/>
</g>
<circle cx="1060" cy="424" r="8" fill="#ffd500" fill-opacity="0.7" stroke="#111"
stroke-width="2"><title>1,1: 4 mountains and 0 valleys meet, but the counts must differ by 2</title></circle>

<g stroke-width="2.5">
<polyline points='40,580 70,580' stroke='#c62f3e'/>
<text x="78" y="585">mountain</text>
<polyline points='170,580 200,580' stroke='#1f66c1'/>
<text x="208" y="585">valley</text>
<polyline points='280,576 313,576' stroke='#c62f3e' stroke-dasharray='6 3'/>

<polyline points='280,584 313,584' stroke='#1f66c1' stroke-dasharray='6 3'/>
<text x="321" y="585">filled in</text>
<polyline points='400,580 430,580' stroke='#8a8a8a'/>
<text x="438" y="585">left unmarked</text>
</g>
<circle cx="570" cy="580" r="8" fill="#ffd500" fill-opacity="0.7" stroke="#111"
stroke-width="2"><title>trouble</title></circle>
<text x="586" y="585">troublesome point</text>
<text x="40" y="622" font-weight="bold">Trouble at 1 point.</text>
<text x="40" y="646">Passing the local tests doesn&#39;t prove that the layers can&#39;t collide.</text>
</svg>
