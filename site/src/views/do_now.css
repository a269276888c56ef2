.do-now, .cards {
  display: grid;
  gap: 8px;
}

.cards {
  margin: 0;
  padding: 0;
  list-style: none;
}

.cards:not(:has(li)), .cards:has(li) + .idle { display: none }
.idle { margin: 0 }

.prompt {
  display: flex;
  flex-wrap: wrap;
  align-items: center;
  gap: 6px 10px;
  margin: 0;
  padding: 9px 10px;
  border-radius: 10px;
  background: var(--selected);
}

.prompt > :global(svg) { color: var(--primary-text) }
.urgent { background: var(--destructive-soft) }
.urgent > :global(svg) { color: var(--destructive) }

.words {
  flex: 1 1 150px;
  line-height: 1.25;
}

.words small {
  display: block;
  color: var(--muted-foreground);
}

.answers {
  display: flex;
  gap: 6px;
  margin-left: auto;
}

.coming {
  display: flex;
  gap: 10px;
  margin: 0;
  padding: 8px 10px 0;
  border-top: 1px solid var(--border);
  color: var(--muted-foreground);
  font-size: 0.88rem;
}

.coming :global(svg) {
  flex: none;
  margin-top: 2px;
}
