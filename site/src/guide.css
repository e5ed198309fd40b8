.guide { display: flex; align-items: center; gap: 12px; min-height: 2.75rem }
.guide button { flex: none }

.progress { display: grid; flex: none; color: var(--muted-foreground); font-size: 0.8rem; line-height: 1.3 }
.score { flex: 1 }
strong { color: var(--gold); font: 700 1rem var(--font-heading) }

ol {
  display: flex;
  flex: 1;
  gap: 3px;
  min-width: 0;
  margin: 0;
  padding: 0;
  overflow: hidden;
  mask: linear-gradient(to right, #000 80%, transparent);
}

li { display: grid; flex: none; margin: 0; padding: 4px 0 4px 9px; border-radius: 7px; background: var(--edge); line-height: 1.1 }
li:first-child { background: var(--green); color: var(--night) }
b { font-size: 1.2rem }
small { color: inherit; font-size: 0.75rem; opacity: 0.8 }

/* In a run the notes slide to the left, and each is due as it reaches this line. */
.timed { position: relative; align-self: stretch; padding-left: 16px }
.timed li { translate: var(--slide) }
.timed::after { content: ""; position: absolute; inset: 0 auto 0 14px; width: 2px; background: var(--gold) }

.count {
  display: grid;
  flex: none;
  place-items: center;
  width: 2.5rem;
  height: 2.5rem;
  border: 2px solid var(--gold);
  border-radius: 50%;
  color: var(--gold);
  font-size: 1.3rem;
  font-weight: 700;
}

.count.struck { background: var(--gold); color: var(--night) }

@media (max-width: 640px) {
  .guide { gap: 6px }
  .progress { min-width: 3.1rem; font-variant-numeric: tabular-nums }
  .progress strong { display: none }
  .score { font-size: 0.8rem; line-height: 1.14 }
}

@media (orientation: landscape) and (max-width: 1020px) and (max-height: 500px) {
  .score { font-size: 0.85rem; line-height: 1.2 }
}
