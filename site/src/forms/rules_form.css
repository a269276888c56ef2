fieldset {
  display: flex;
  flex-flow: row wrap;
  gap: 2px 16px;
}
