.summary {
  --row-background: var(--surface);
  display: grid;
  grid-template-columns: repeat(auto-fit, minmax(min(100%, 480px), 1fr));
  gap: 14px 18px;
}

header {
  display: flex;
  flex-wrap: wrap;
  grid-column: 1 / -1;
  align-items: center;
  justify-content: space-between;
  gap: 8px;
  padding: 0 4px;
}

h2 {
  margin: 0;
  font-size: 1.7rem;
}

.totals {
  display: grid;
  grid-template-columns: auto 1fr auto;
  gap: 10px 14px;
  align-items: center;
  margin: 14px 0 0;
  padding: 0;
}

.totals li { display: contents }
.totals b { text-align: end }

.totals i {
  min-width: 2px;
  height: 20px;
  border-radius: 4px;
  background: var(--family);
}
