.checklist { padding: 8px 0 }

ol {
  margin: 0;
  padding: 0;
  list-style: none;
}

.line {
  display: grid;
  grid-template-columns: 184px 64px 64px minmax(0, 1fr) 32px;
  column-gap: 8px;
  align-items: center;
  min-height: 45px;
  margin: 0;
  padding: 0 10px 0 16px;
}

li.line { border-top: 1px solid var(--border) }
.milestone { min-height: 38px }
.titles { min-height: 28px }
.titles span + span, .time { text-align: center }

.name {
  display: flex;
  align-items: center;
  gap: 10px;
  line-height: 1.2;
}

.name :global(svg) {
  flex: none;
  color: var(--muted-foreground);
}

.name small {
  display: block;
  color: var(--muted-foreground);
  font-size: 0.78rem;
}

.ticked { font-weight: 650 }
.expected { color: var(--muted-foreground) }
.more { grid-area: 1 / -2 }

.holdup {
  background: var(--amber-soft);
  box-shadow: inset 4px 0 var(--amber);
}

.holdup .name :is(small, :global(svg)) { color: var(--amber-text) }

@media (max-width: 680px) {
  .line {
    grid-template-columns: minmax(0, 1fr) 60px 60px 32px;
    column-gap: 4px;
    padding: 6px 4px 6px 12px;
  }
}
