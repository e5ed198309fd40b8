svg { display: block; flex: none; max-width: none }
.blank { flex: 1 0 24px; width: 24px; height: 120px }

path { fill: none; stroke: currentColor; stroke-width: 1.2 }
ellipse, text { fill: currentColor }
text { font: 600 13px var(--font-heading); text-anchor: middle }

.lines { stroke: #a99a78; stroke-width: 1; shape-rendering: crispEdges }
.clef { stroke-width: 2.2; stroke-linecap: round }
.graces { color: var(--red) }
.graces path { stroke-width: 1 }
.graces .flags { stroke-width: 1.9 }
