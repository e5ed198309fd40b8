header { display: flex; align-items: center; gap: 2px }
h2 { flex: 1 }
h3 { margin: 0; color: var(--gold); font-size: 0.95rem }

/* These keep room for two lines, so that nothing jumps as their words change. */
.about, .move { min-height: 2.7em; font-size: 0.85rem; line-height: 1.35 }
.about { color: var(--muted-foreground) }
.move { text-align: center }

.steps { display: flex; justify-content: center; gap: 3px }

.steps button {
  flex: 0 1 2.75rem;
  min-width: 0;
  height: 2.5rem;
  padding: 0 2px;
  border: 1.5px solid var(--tone);
  border-radius: 8px;
  color: var(--tone);
  font: 700 0.85rem/1.05 var(--font-heading);
  text-align: center;
  white-space: normal;
  --tone: var(--paper);
}

.steps span { display: block; width: min-content; margin: auto }
.steps .grace { font-size: 0.75rem; --tone: #ff9273 }
.steps [aria-pressed="true"] { background: var(--tone); color: var(--ink) }
