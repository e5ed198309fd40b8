.skin { fill: var(--skin) }
.hair { fill: #cb6428 }
.moustache { fill: #a94a1b }
.brows { stroke: #a94a1b; stroke-width: 4.5; stroke-linecap: round }
.lids { fill: none; stroke: #2b1b12; stroke-width: 2.4; stroke-linecap: round; stroke-linejoin: round }

.cheek { fill: #f0a68c; transform-box: fill-box; transform-origin: center; transition: scale 0.15s, fill 0.4s }
.puffed .cheek { fill: #ee8870; scale: 1.7 }
