.sheet { display: grid; gap: 6px; min-width: 0 }

header { display: flex; flex-wrap: wrap; align-items: center; gap: 4px 8px }
.tools { display: flex; flex-wrap: wrap; gap: 6px }
.tally { flex: 1 1 auto; color: var(--muted-foreground); font-size: 0.875rem }

.uncopied { display: flex; align-items: flex-end; gap: 6px }
.uncopied label { flex: 1; min-width: 0 }

.paper {
  display: flex;
  min-width: 0;
  min-height: 136px;
  padding: 4px 12px 0;
  border-radius: var(--radius);
  background: var(--paper);
  color: var(--ink);
}

/* A reversed row starts scrolled to its end, and stays there as it grows. */
.scroller {
  display: flex;
  flex: 1;
  flex-direction: row-reverse;
  overflow: auto hidden;
  overflow-anchor: none;
  scrollbar-color: #a99a78 transparent;
  scrollbar-width: thin;
}

.music { display: flex; flex: 1 0 auto; align-items: flex-start }
.entry { flex: none; width: auto; padding: 0; border-radius: 6px; color: inherit }
.entry:hover { background: #0000000f }
.entry[aria-current="true"] { background: #f0bb5266 }

/* These were fingered while the pipe was silent. */
.unheard :global(g) { opacity: 0.4 }

.earlier { flex: none; align-self: center; margin-right: 8px }
