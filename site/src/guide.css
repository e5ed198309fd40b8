.guide { display: flex; align-items: center; gap: 12px; min-height: 2.75rem }
.guide button { flex: none }

.progress { display: grid; flex: none; color: var(--muted-foreground); font-size: 0.8rem; line-height: 1.3 }
.score { flex: 1 }
strong { color: var(--gold); font: 700 1rem var(--font-heading) }

ol {
  display: flex;
  flex: 1;
  gap: 3px;
  min-width: 0;
  margin: 0;
  padding: 0;
  overflow: hidden;
  mask: linear-gradient(to right, #000 80%, transparent);
}

li { display: grid; flex: none; min-width: 30px; margin: 0; padding: 4px 0 4px 9px; border-radius: 7px; background: var(--edge); line-height: 1.1 }
li:first-child { background: var(--green); color: var(--night) }
b { font-size: 1.2rem }
small { color: inherit; font-size: 0.75rem; opacity: 0.8 }

@media (max-width: 640px) {
  .guide { gap: 6px }
  .progress strong { display: none }
}

@media (orientation: landscape) and (max-width: 1020px) and (max-height: 500px) {
  .score { font-size: 0.85rem; line-height: 1.2 }
}
