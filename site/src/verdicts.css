ol {
  display: grid;
  grid-template-columns: repeat(auto-fill, minmax(4.4rem, 1fr));
  gap: 3px;
  max-height: 15rem;
  margin: 0;
  padding: 0;
  overflow-y: auto;
}

li {
  display: grid;
  grid-template-columns: auto 1fr;
  align-items: center;
  gap: 1px 3px;
  margin: 0;
  padding: 4px 5px;
  border-radius: 7px;
  background: var(--edge);
  font-size: 0.75rem;
  line-height: 1.1;
  white-space: nowrap;
}

small { color: var(--muted-foreground); font-size: 0.7rem }
b { color: var(--paper); font-size: 1rem }

.on_time { background: var(--panel); color: var(--green) }
.early { color: #8ecbf0 }
.late { color: var(--gold) }
.missed { color: #ffa68c }
