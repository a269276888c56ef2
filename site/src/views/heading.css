.heading {
  display: flex;
  flex-wrap: wrap;
  grid-column: 1 / -1;
  align-items: center;
  gap: 8px 18px;
  padding: 0 4px;
}

h2 {
  margin: 0;
  font-size: 1.7rem;
  line-height: 1.15;
  overflow-wrap: anywhere;
}

h2 span { font-weight: 400 }

.figures {
  display: flex;
  gap: clamp(14px, 3vw, 36px);
  margin: 0 0 0 auto;
}

dt {
  color: var(--muted-foreground);
  font-size: 0.78rem;
}

dd {
  margin: 0;
  font-size: clamp(1.1rem, 3vw, 1.6rem);
  font-weight: 650;
  line-height: 1.15;
  white-space: nowrap;
}

dd small { font-size: 0.6em }
.countdown dd { color: var(--primary-text) }

@media (max-width: 680px) {
  hgroup { flex: 1 }
  h2 { font-size: 1.35rem }

  .figures {
    flex-basis: 100%;
    justify-content: space-between;
    gap: 8px;
  }
}
