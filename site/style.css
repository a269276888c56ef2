@import "stet/look";

@palette { color: #1560bd; gray: cool }

/* Whitewash and deep Aegean blue. Amber is kept for whatever is holding up departure. */
:root {
  --radius: 10px;
  --page: light-dark(#f4f1ea, #0b1420);
  --surface: light-dark(#fff, #142131);
  --night: #0c2a4d;
  --sea: light-dark(#2b74c9, #5b9fec);
  --wait: light-dark(#7b4fd0, #b197f0);
  --amber: #f5a31a;
  --amber-soft: light-dark(#fff3d6, #3a2c10);
  --amber-text: light-dark(#874d00, #ffc966);
}

html, body {
  background: var(--page);
  font-variant-numeric: tabular-nums;
}

main {
  display: grid;
  grid-template-columns: minmax(0, 1fr);
  gap: 14px;
  max-width: 1440px;
  margin: 0 auto;
  padding: 14px 20px 40px;
}

.panel {
  padding: 14px 16px;
  border: 1px solid var(--border);
  border-radius: 14px;
  background: var(--surface);
}

.panel.empty { padding-block: 72px }

.eyebrow {
  margin: 0;
  color: var(--muted-foreground);
  font-size: 0.72rem;
  font-weight: 700;
  letter-spacing: 0.07em;
  text-transform: uppercase;
}

.turn {
  display: grid;
  grid-template-columns: minmax(0, 1fr) 360px;
  gap: 14px 18px;
  align-items: start;
}

.work, .aside {
  display: grid;
  grid-template-columns: minmax(0, 1fr);
  gap: 12px;
}

/* These are pressed in a hurry and in bright sun, so each gets an edge. */
:is(.line, .prompt) button:not(.primary, .ghost, [role="menuitem"]) {
  border: 1px solid var(--input);
  background: var(--surface);
}

[data-family="inherited"] { --family: #5d7089 }
[data-family="waiting"] { --family: #7b4fd0 }
[data-family="overrun"] { --family: #cf3d24 }
[data-family="leaving"] { --family: #0d7f86 }

.time-field { width: 6rem }

/* A name and two fields on each line. */
.form-grid {
  display: grid;
  grid-template-columns: 1fr 5.5rem 5.5rem;
  gap: 4px 8px;
  align-items: center;

  input { width: 100% }
}

.fields {
  display: flex;
  gap: 12px;

  > * { min-width: 0 }
  input { max-width: 100% }
}

/* The flights' strips are the tabs of widgets/tabs. */
.strips[role="tablist"] {
  display: flex;
  gap: 8px;
  padding: 3px;
  border: 0;
  box-shadow: none;
  overflow-x: auto;

  [role="tab"] {
    flex: 0 0 auto;
    height: auto;
    margin: 0;
    padding: 8px 12px;
    border: 1px solid var(--border);
    border-radius: 10px;
    background: var(--surface);
    color: var(--foreground);
    box-shadow: none;
  }

  [aria-selected="true"] {
    border-color: var(--sea);
    box-shadow: 0 0 0 2px var(--sea);
  }
}

@media (max-width: 1020px) {
  main { padding: 10px 10px 40px }
  .turn { grid-template-columns: minmax(0, 1fr) }

  /* In one column, what to do comes before the checklist. */
  .work, .aside { display: contents }
  .checklist { order: 1 }
}
