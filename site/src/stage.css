.stage {
  position: relative;
  display: grid;
  grid-template-columns: minmax(0, 1fr) 17.5rem;
  overflow: hidden;
  isolation: isolate;
  border-radius: var(--radius);
}

.stage > :global(.gauges) { margin: 10px 10px 10px 0 }

.scene { position: relative; min-height: 20rem; cursor: ew-resize; touch-action: none; user-select: none }
.scene.dragging { cursor: grabbing }

/* The picture can reach over the gauges, so it leaves every touch to what's under it. */
.scene svg { position: absolute; inset: 0; width: 100%; height: 100%; overflow: visible; pointer-events: none }

.advice {
  position: absolute;
  top: 14px;
  right: 14px;
  max-width: min(12.5rem, 36%);
  padding: 8px 14px;
  border-radius: 14px 14px 14px 2px;
  background: var(--paper);
  color: var(--ink);
  font: 700 1.1rem/1.25 var(--font-heading);
}

.advice:is(.steady, .wait_for_count) { background: #c9f3d9 }
.advice:is(.breathe, .no_air, .dying) { background: #ffc7b5 }

.how { position: absolute; bottom: 6px; left: 12px; max-width: 7.5rem; color: var(--gold); font-size: 0.8rem; line-height: 1.25 }

/* This lies over the picture, where it moves no control. A drag can still begin on it. */
.warning {
  position: absolute;
  inset: auto 6px 6px;
  padding: 6px 8px;
  border-radius: 8px;
  background: var(--gold);
  color: var(--ink);
  font-size: 0.85rem;
  line-height: 1.2;
}

@media (max-width: 640px) {
  .stage { grid-template-columns: minmax(0, 1fr) 11.5rem }
  .stage > :global(.gauges) { margin: 6px 6px 6px 0; padding: 8px; font-size: 0.8rem }
  .scene { min-height: 15rem }
  .scene svg { inset: auto auto 0 0; width: 134%; height: 70% }
  .advice { top: 6px; right: 6px; left: 6px; max-width: none; padding: 6px 8px; font-size: 0.95rem }
  .how { top: 3.6rem; left: 8px; max-width: none; font-size: 0.7rem }
}

@media (orientation: landscape) and (max-width: 1020px) and (max-height: 500px) {
  .stage {
    /* The stage has the height that's left by the masthead above it, and the strip and keys below. */
    --above: 2.5rem;
    --below: 7.375rem;

    grid-template: minmax(0, 1fr) / minmax(0, 1fr) 20rem;
    height: max(100svh - var(--above) - var(--below), 10rem);

    /* Scrolling to the stage brings the keys into sight too. */
    scroll-margin-block: 4px var(--below);
  }

  .stage > :global(.gauges) { margin: 4px 4px 4px 0; padding: 6px 8px; font-size: 0.8rem }
  .scene { min-height: 0 }
  .scene svg { inset: 0; width: 86%; height: 100% }
  .advice { inset: 6px 6px auto auto; max-width: 38%; padding: 4px 8px; font-size: 0.85rem }
  .how { inset: auto 6px 4px auto; max-width: 6rem; font-size: 0.7rem; text-align: right; text-shadow: 0 0 3px #000, 0 0 3px #000 }
}
