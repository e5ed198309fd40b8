svg { display: block; width: 100%; height: 15rem; border-radius: 8px; background: #3a5560 }

.chanter { fill: #1d130d; stroke: #4b3626 }
.ivory { fill: #f3e9cf }
.hole { fill: #000; stroke: #a58c6d; stroke-width: 1.5 }
.hole.behind { fill: none; stroke-dasharray: 3 2 }
.hole.speaking { fill: var(--gold); filter: drop-shadow(0 0 5px var(--gold)) }

.sleeve { fill: #1a463a }
.palm { fill: var(--skin) }
.finger { fill: var(--skin); transition: transform 0.3s ease-in-out, fill 0.3s }
.finger rect { stroke: #0003 }
.finger path { stroke: #0003; stroke-linecap: round }
.finger .nail { fill: #fff6; stroke: none }
.finger.lifted { transform: rotate(-9deg) scaleX(0.64) }
.finger.moved { fill: #ff9273 }

text { fill: #d5e2e6; font-size: 11px }
.on-palm { fill: #6e452c; text-anchor: middle }

@media (prefers-reduced-motion: reduce) {
  .finger { transition: none }
}
