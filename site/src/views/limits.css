.limits {
  display: grid;
  gap: 6px;
}

header, p {
  display: flex;
  flex-wrap: wrap;
  align-items: center;
  gap: 4px 6px;
  margin: 0;
}

header { justify-content: space-between }
p + header { margin-top: 6px }
.stock b { min-width: 3.2rem }

@media (max-width: 1020px) {
  .limits { order: 2 }
}
