.practice-bar, .controls {
  display: flex;
  flex-wrap: wrap;
  align-items: center;
  justify-content: space-between;
  gap: 6px 10px;
}

.practice-bar {
  padding: 6px max(20px, 50% - 700px);
  background: light-dark(#d9e9fb, #12304f);
  font-size: 0.9rem;
}

p, label { margin: 0 }
.play { min-width: 5.2rem }

@media (max-width: 680px) {
  .practice-bar { padding-inline: 12px }

  .controls {
    flex: 1;
    gap: 4px;
  }

  .controls button { padding-inline: 8px }
  .play { min-width: 4.6rem }
  label { font-size: inherit }
}
