.keys {
  display: grid;
  grid-template-columns: repeat(9, minmax(0, 1fr));
  gap: clamp(3px, 0.6vw, 8px);
  padding-bottom: 6px;
}

.key {
  position: relative;
  display: flex;
  flex-direction: column;
  align-items: center;
  justify-content: space-between;
  gap: 5px;
  padding: 9px 0 7px;
  border: 1px solid #0006;
  border-radius: 8px 8px 14px 14px;
  background: linear-gradient(#fbf4e2, #e6d8b8);
  box-shadow: 0 4px 0 #9d8c66;
  color: var(--ink);
  touch-action: none;
  user-select: none;
}

.key.held {
  translate: 0 3px;
  background: linear-gradient(#ffdf94, var(--gold));
  box-shadow: 0 1px 0 #9d8c66;
}

.key.wanted { outline: 3px solid var(--green); outline-offset: 1px }
.key.wanted kbd { background: var(--green) }
.key:active { filter: brightness(0.92) }

.flick {
  position: absolute;
  inset: 0;
  border-radius: inherit;
  background: #ff6a4d;
  opacity: 0;
  animation: flick 0.25s ease-out;
  pointer-events: none;
}

@keyframes flick {
  from { opacity: 0.6 }
}

@media (prefers-reduced-motion: reduce) {
  .flick { animation: none }
}

.name {
  font: 700 1.1rem/1.1 var(--font-heading);
  text-align: center;
}

.chart { width: min(40px, 80%); fill: currentColor; stroke: currentColor; opacity: 0.7 }
.chart .open { fill: none }

.key kbd {
  border-color: #0003;
  background: #fff7;
  color: var(--ink);
}

.accents {
  display: flex;
  align-items: center;
  gap: 10px;
  min-height: 2.75rem;
}

@media (max-width: 640px) {
  .name { min-height: 2.2em; font-size: 0.85rem }
}

@media (orientation: landscape) and (max-width: 1020px) and (max-height: 500px) {
  .key { flex-flow: row wrap; place-content: center; gap: 4px; height: 3.375rem; padding: 0 }
  .name { width: 100%; min-height: 0; font-size: 0.9rem }
  .chart { width: min(36px, 48%) }
}
