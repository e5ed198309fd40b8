.gauges {
  display: grid;
  grid-template-columns: minmax(0, 1fr);
  align-content: space-between;
  gap: 8px;
  min-width: 0;
  padding: 10px 14px 12px;
  border-radius: var(--radius);
  background: #0b161cee;
}

.tuner { --line: #ff9273; display: grid; gap: 4px }
.tuner.steady { --line: var(--green) }
.tuner p { display: flex; justify-content: space-between; gap: 6px; white-space: nowrap }
.reading { font-variant-numeric: tabular-nums }
.steady .reading { color: var(--green) }

svg { width: 100%; border-radius: 6px; background: #ffffff0d }
text { fill: var(--muted-foreground); font-size: 11px }
.band { fill: var(--green); opacity: 0.22 }
.drones { stroke: var(--green); stroke-dasharray: 2 4 }
polyline { fill: none; stroke: var(--line); stroke-width: 2; stroke-linejoin: round; opacity: 0.8 }
.needle { fill: var(--line); stroke: #0b161c; stroke-width: 2 }

.gauge { display: grid; grid-template-columns: 2rem minmax(0, 1fr); align-items: center; gap: 6px }
.gauge input { width: 100%; margin: 0; touch-action: none }

.air { height: 12px; overflow: hidden; border-radius: 6px; background: #ffffff1f }
.air div { height: 100%; background: #8ecbf0 }
.air.low div { background: #ff9273 }

.buttons { display: flex; gap: 6px }
.buttons :global(button) { flex: 1 1 auto; min-width: 0; padding-inline: 8px }
.buttons kbd { border-color: currentColor; background: none; color: inherit; opacity: 0.75 }
.helpers [aria-pressed="true"] { background: var(--green); color: var(--night) }

.wanted { position: relative }

.wanted::after {
  content: "";
  position: absolute;
  inset: -4px;
  border: 2px solid var(--gold);
  border-radius: 14px;
  animation: beckon 0.7s ease-in-out infinite alternate;
}

@keyframes beckon {
  to { opacity: 0 }
}

@media (max-width: 640px) {
  .helpers :global(button) { padding-inline: 4px; font-size: 0.75rem }
}

@media (orientation: landscape) and (max-width: 1020px) and (max-height: 500px) {
  .gauges { grid-template: minmax(0, 1fr) auto auto / minmax(0, 1fr) 7rem; gap: 4px 10px }
  .tuner { grid-template-rows: auto minmax(0, 1fr); gap: 2px }
  svg { height: 100% }
  .gauge { grid-template-columns: 1.6rem minmax(0, 1fr) }
  .gauge input { height: 1.5rem }
  .buttons { grid-area: 1 / 2; flex-direction: column }
  .buttons :global(button) { height: auto; min-height: 0 }
  .helpers { grid-area: 3 / 1 / auto / -1; flex-direction: row }
  .helpers :global(button) { height: 2rem }
}

@media (prefers-reduced-motion: reduce) {
  .wanted::after { animation: none }
}
