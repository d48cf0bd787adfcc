h2 {
  font: bold 1.5rem var(--font-heading);
  outline: none;
}

ol {
  display: grid;
  gap: 0.4rem;
  padding-left: 1.25rem;
}
