.report, .pardons, ol, ul {
  display: grid;
  gap: 8px;
}

header {
  display: flex;
  align-items: center;
  justify-content: space-between;
}

header h3 { font-size: 1.4rem }
h3, p, li { margin: 0 }

ol, ul {
  margin: 0;
  padding: 0;
  list-style: none;
}

/* One tile for each minute. The background repeats once a minute, and draws the gap. */
.minutes {
  display: flex;
  height: 34px;
  margin-bottom: 4px;
}

/* Neighbors can be of one family, so every second cause is a shade darker. */
:is(.minutes span, .causes li) { --shade: var(--family) }
:is(.minutes span, .causes li):nth-child(even) { --shade: color-mix(in srgb, var(--family) 76%, #000) }

.minutes span {
  flex-basis: 0;
  background-image: linear-gradient(90deg, var(--shade) calc(100% - min(3px, 20%)), transparent 0);
}

.causes li {
  display: flex;
  flex-wrap: wrap;
  align-items: baseline;
  gap: 2px 10px;
}

.share {
  min-width: 4.2rem;
  padding: 1px 8px;
  border-radius: 5px;
  background: var(--shade);
  color: #fff;
  font-weight: 700;
  text-align: end;
}

.pardons li {
  display: flex;
  align-items: center;
  gap: 10px;
  line-height: 1.25;
}

.pardons :global(svg) {
  flex: none;
  color: var(--success);
  font-size: 1.2rem;
}

.pardons small {
  display: block;
  color: var(--muted-foreground);
}
