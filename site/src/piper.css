.jacket { fill: #1f5244 }
.sleeve { fill: none; stroke: #1a463a; stroke-width: 31; stroke-linecap: round; stroke-linejoin: round }
.sleeve.near { stroke: #2a6856 }
.hint { fill: none; stroke: var(--gold); stroke-width: 2.5; stroke-linecap: round; stroke-linejoin: round }

.bag { fill: url(#tartan); stroke: #4d1513; stroke-width: 2 }
.wood { fill: none; stroke: #22160f; stroke-linecap: round }
.ivory { fill: none; stroke: #f3e9cf; stroke-linecap: round }
.cord { fill: none; stroke: var(--gold); stroke-width: 2.5 }

.skin { fill: var(--skin) }
.finger { stroke: var(--skin); stroke-width: 7; stroke-linecap: round }

.hum { fill: none; stroke: #fff; stroke-width: 2; stroke-linecap: round; animation: hum 0.9s linear infinite }

@keyframes hum {
  to { opacity: 0; translate: 0 -10px }
}

@media (prefers-reduced-motion: reduce) {
  .hum { animation: none }
}
