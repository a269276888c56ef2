.track {
  position: relative;
  grid-area: 1 / 4;
  align-self: stretch;
}

.track > * {
  position: absolute;
  top: 50%;
  translate: 0 -50%;
}

.axis span {
  translate: -50% -50%;
  color: var(--muted-foreground);
  font-size: 0.72rem;
}

.rule {
  height: calc(100% + 1px);
  border-left: 1px solid color-mix(in srgb, var(--border) 60%, transparent);
}

.rule.due { border-left: 2px dotted var(--destructive) }
.rule.now { border-left: 2px solid var(--foreground) }

.bar {
  --ink: var(--sea);
  box-sizing: border-box;
  height: 18px;
  border-radius: 3px;
  background: var(--ink);
}

.bar.key { --ink: var(--amber) }
.bar.over { background: repeating-linear-gradient(-50deg, var(--ink) 0 4px, #c62f25 4px 8px) }

.bar.ahead {
  border: 1.5px solid var(--ink);
  background: color-mix(in srgb, var(--ink) 16%, var(--surface));
}

.bar.held {
  height: 8px;
  border-radius: 0;
  background: repeating-linear-gradient(90deg, var(--wait) 0 4px, transparent 4px 6px);
}

.call, .diamond {
  box-sizing: border-box;
  width: 10px;
  height: 10px;
  margin-left: -5px;
  border: 2px solid var(--foreground);
  background: var(--surface);
}

.call {
  border-color: var(--muted-foreground);
  border-radius: 50%;
}

.diamond { rotate: 45deg }
.diamond.past { background: var(--foreground) }
.lateness { border-top: 3px solid var(--destructive) }

.legend {
  display: flex;
  flex-wrap: wrap;
  gap: 4px 16px;
  margin: 0;
  padding: 10px 16px 2px;
  border-top: 1px solid var(--border);
  color: var(--muted-foreground);
  font-size: 0.75rem;
}

.legend span {
  display: flex;
  align-items: center;
  gap: 6px;
}

.legend .bar { width: 16px }
.legend :is(.bar:not(.held), .rule) { height: 11px }
.legend .call { margin: 0 }

/* On a phone, each strip goes under its row. */
@media (max-width: 680px) {
  .track {
    grid-area: 2 / 1 / 3 / -1;
    height: 20px;
    margin-right: 10px;
  }

  .track .bar:not(.held) { height: 11px }
}
