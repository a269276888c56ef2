.top-bar {
  position: sticky;
  top: 0;
  z-index: 5;
  display: flex;
  flex-wrap: wrap;
  align-items: center;
  gap: 6px 16px;
  padding: 8px max(20px, 50% - 700px);
  background: var(--night);
  color: #fff;
}

h1 {
  display: flex;
  align-items: center;
  gap: 10px;
  margin: 0;
  font-size: 1.1rem;
}

h1 :global(svg) { color: #ffc24b }

.wall-clock {
  margin: 0 0 0 auto;
  color: #ffc24b;
  font-size: 2rem;
  font-weight: 700;
  line-height: 1.2;
}

@media (max-width: 680px) {
  .top-bar {
    gap: 6px 10px;
    padding-inline: 12px 6px;
  }

  /* The name stays for a screen reader, and the bar keeps to one row. */
  h1 { gap: 0 }
  h1 span { font-size: 0 }
}
