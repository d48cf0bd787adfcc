h2 {
  font: bold 1.5rem var(--font-heading);
  outline: none;
}

ol {
  display: grid;
  gap: 0.4rem;
  padding-left: 1.25rem;
}

.help {
  width: 42rem;
  max-width: calc(100vw - 2rem);
}

.legend {
  padding: 0;
  list-style: none;
}

.legend li { margin: 0; }

.tools {
  display: flex;
  flex-wrap: wrap;
  gap: 0.25rem 1.5rem;
}

.keys {
  display: block;
  columns: 16rem;
  column-gap: 2rem;
}

.keys > :global(div) { break-inside: avoid; }

@media (hover: none) {
  .keys { display: none; }
}
