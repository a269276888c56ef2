.board {
  display: grid;
  grid-template-columns: minmax(0, max-content) auto;
  gap: 8px;
  align-items: center;
  justify-content: space-between;
}

.strip {
  display: grid;
  grid-template-columns: auto auto;
  gap: 3px 12px;
  align-items: center;
  justify-content: space-between;
  min-width: 146px;
  text-align: start;
  scroll-margin: 80px 20px 0;
}

.strip > :nth-child(even) { justify-self: end }
.strip small, .gone b { color: var(--muted-foreground) }

.to-do {
  color: var(--primary-text);
  font-size: 0.78rem;
  font-weight: 700;
}

.strip > .first {
  display: flex;
  grid-column: 1 / -1;
  align-items: center;
  justify-self: start;
  gap: 4px;
  color: var(--wait);
  font-size: 0.78rem;
  font-weight: 700;
}

.totals-tab {
  display: grid;
  justify-items: center;
  gap: 4px;
}
