.sheet { display: grid; gap: 6px; min-width: 0; container-type: inline-size }

header { display: flex; flex-wrap: wrap; align-items: center; gap: 4px 6px }
h2 { margin-right: 2px }
.listening-tools, .transcript-tools { display: flex; gap: 6px }

.tally {
  flex: 1;
  align-self: stretch;
  align-content: center;
  color: var(--muted-foreground);
  font-size: 0.875rem;
  line-height: 1.15;
  anchor-name: --tally;
}

/* However narrow the sheet is, the tally is on the same line as Share and Clear. */
@container (width < 46rem) {
  h2 { flex: auto }
  .tally { flex-basis: calc(100% - 9rem); order: 1 }
  .transcript-tools { order: 1 }
}

/* Toasts that were fixed to the window would be over a key at some scroll position. These lie over
   the tally instead, so the newest is in sight if its button is. Older ones hang over the staff. */
@supports (anchor-name: --tally) {
  .sheet :global(.toasts) {
    --toasts-inset: anchor(--tally top) anchor(--tally right) auto auto;

    position: absolute !important;
    width: anchor-size(--tally width);
  }

  .sheet :global(.toast) {
    gap: 6px;
    margin: -1px 0 5px;
    padding: 0 0 0 8px;
    border-color: var(--gold);
    font-size: 0.8rem;
    line-height: 1.1;
  }

  .sheet :global(.toast button) { align-self: start }

  @media (pointer: coarse) {
    .sheet :global(.toast button) { min-height: 2.25rem }
  }
}

.paper {
  display: flex;
  min-width: 0;
  min-height: 136px;
  padding: 4px 12px 0;
  border-radius: var(--radius);
  background: var(--paper);
  color: var(--ink);
}

/* A reversed row starts scrolled to its end, and stays there as it grows. */
.scroller {
  display: flex;
  flex: 1;
  flex-direction: row-reverse;
  overflow: auto hidden;
  overflow-anchor: none;
  scrollbar-color: #a99a78 transparent;
  scrollbar-width: thin;
}

.music { display: flex; flex: 1 0 auto; align-items: flex-start }
.entry { flex: none; width: auto; padding: 0; border-radius: 6px; color: inherit }
.entry:hover { background: #0000000f }
.entry[aria-current="true"] { background: #f0bb5266 }

/* These were fingered while the pipe was silent. */
.unheard :global(g) { opacity: 0.4 }

.earlier { flex: none; align-self: center; margin-right: 8px }
