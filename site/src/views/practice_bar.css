.practice-bar, .controls {
  display: flex;
  flex-wrap: wrap;
  align-items: center;
  justify-content: space-between;
  gap: 6px 10px;
}

.practice-bar {
  padding: 6px max(20px, 50% - 700px);
  background: light-dark(#d9e9fb, #12304f);
  font-size: 0.9rem;
}

p, label { margin: 0 }
.play { min-width: 5.2rem }
