.ending {
  --margin: 1.5rem;
  --room-for-picture: calc(100dvh - 2 * var(--margin));
  max-width: 84rem;
  margin: 0 auto;
  padding: var(--margin);
}

.top {
  display: flex;
  align-items: center;
  justify-content: center;
  gap: 1.5rem 2rem;
}

.enlarge {
  position: relative;
  display: block;
  flex: 0 1 auto;
  /* The verdict beside it can be taller than the window. */
  align-self: start;
  width: auto;
  min-width: 0;
  height: auto;
  padding: 0;
  border: 0;
  cursor: zoom-in;
}

.enlarge canvas {
  display: block;
  width: auto;
  max-width: 100%;
  height: auto;
  max-height: min(max(80dvh, 22rem), var(--room-for-picture));
  border-radius: 6px;
  box-shadow: 0 8px 24px rgb(59 43 58 / 0.3);
}

@media (prefers-reduced-motion: no-preference) {
  .enlarge canvas { animation: develop 0.9s ease-out; }
}

@keyframes develop {
  from {
    filter: brightness(3) saturate(0);
    scale: 1.04;
  }
}

.lens {
  position: absolute;
  right: -0.5rem;
  bottom: -0.5rem;
  display: flex;
  padding: 0.35rem;
  border: 1.5px solid var(--thread);
  border-radius: 50%;
  background: var(--cream);
}

.enlarged {
  display: flex;
  flex-direction: column;
  gap: 0;
  width: 100%;
  max-width: none;
  height: 100%;
  max-height: none;
  margin: 0;
  padding: 0;
  border: 0;
  border-radius: 0;
  overflow: hidden;
}

.bar {
  margin: 0;
  padding: 5px 0.75rem;
  text-align: right;
}

.bar button { min-height: 40px; }

.scroller {
  flex: 1;
  min-height: 0;
  margin: 0;
  overflow: auto;
  overscroll-behavior: contain;
  outline: none;
}

.scroller canvas {
  display: block;
  width: 100%;
  max-width: none;
  height: auto;
}

.verdict {
  --rosette-width: 4.2rem;
  display: flex;
  flex: 0 0 18rem;
  flex-direction: column;
  align-items: center;
  gap: 0.5rem;
  text-align: center;
}

h1, p { margin: 0; }

h1 {
  font-size: 2rem;
  outline: none;
}

dl {
  display: grid;
  grid-template-columns: 1fr auto;
  gap: 0.25rem;
  width: 100%;
  margin: 0.5rem 0;
  padding: 0.7rem 0.25rem;
  border-block: 2px dashed var(--thread);
  text-align: left;
}

dt {
  font-size: inherit;
  color: inherit;
}

dd {
  margin: 0;
  font-weight: 700;
  text-align: right;
}

.verdict button {
  width: 100%;
  min-height: 2.6rem;
}

h2 {
  margin: 1.75rem 0 0.6rem;
  font: bold 1.4rem var(--font-heading);
}

.roll {
  margin: 0;
  padding: 0;
  columns: 18rem;
  list-style: none;
}

.roll li {
  margin: 0;
  padding: 0.15rem 0;
}

.roll b { margin-right: 0.3em; }

.left-out {
  color: var(--muted-foreground);
  font-style: italic;
}

@media (max-width: 860px) {
  .ending { --margin: 0.9rem; }
  .top { gap: 1.5rem; }
  .verdict { flex-basis: 14rem; }
}

/* The verdict goes under the picture, which leaves room for the rosette and the score. */
@media (max-width: 860px) and (max-aspect-ratio: 13 / 10) {
  .ending { --room-for-picture: calc(100dvh - 12rem); }
  .top { flex-direction: column; }

  .enlarge {
    align-self: center;
    max-width: 100%;
  }

  .verdict {
    flex: none;
    width: min(100%, 22rem);
  }
}
