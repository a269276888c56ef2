.limits {
  display: grid;
  gap: 6px;
}

header, p {
  display: flex;
  flex-wrap: wrap;
  align-items: center;
  gap: 4px 6px;
  margin: 0;
}

header { justify-content: space-between }
p + header { margin-top: 6px }
.stock b { min-width: 3.2rem }

.queue {
  display: grid;
  grid-template-columns: auto minmax(0, max-content) 1fr;
  gap: 1px 10px;
  margin: 0;
  padding: 0;
  font-size: 0.88rem;
  list-style: none;
}

.queue li {
  display: grid;
  grid-column: 1 / -1;
  grid-template-columns: subgrid;
  margin: 0;
}

.queue, .further { margin-left: calc(3.2rem + 6px) }

@media (max-width: 1020px) {
  .limits { order: 2 }
}
