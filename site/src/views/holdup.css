.banner {
  display: flex;
  flex-wrap: wrap;
  align-items: center;
  gap: 4px 14px;
  padding-block: 10px;
  border-color: var(--amber);
  background: var(--amber-soft);
}

.emblem {
  display: grid;
  place-items: center;
  width: 46px;
  height: 46px;
  border-radius: 50%;
  background: var(--amber);
  color: #2b1a00;
  font-size: 1.35rem;
}

.banner .eyebrow { color: var(--amber-text) }

h3 {
  margin: 0;
  font-size: 1.4rem;
  line-height: 1.2;
}

.situation {
  flex: 1 1 240px;
  margin: 0;
  text-align: end;
}

.clear {
  --amber: #4cc38a;
  --amber-soft: var(--success-soft);
  --amber-text: var(--success);
}

@media (max-width: 680px) {
  .situation {
    flex-basis: 100%;
    text-align: start;
  }
}
