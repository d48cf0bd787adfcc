.controls {
  grid-area: controls;
  display: flex;
  align-items: center;
  gap: 0.6rem;
  padding: 0.65rem 1.25rem;
  background: var(--cream);
  border-top: 2px dashed var(--thread);
}

button {
  min-height: 3rem;
  font-size: 1rem;
  touch-action: manipulation;
}

.arcs {
  display: flex;
  gap: 0.4rem;
}

.arcs button[aria-pressed="true"] {
  border-color: var(--ink);
  background: var(--ink);
  color: var(--cream);
}

svg {
  width: 36px;
  height: 24px;
  fill: none;
  stroke: currentColor;
  stroke-width: 2.2;
  stroke-linecap: round;
  stroke-dasharray: 3 4;
}

.hint {
  flex: 1;
  margin: 0 0.5rem;
  font-size: 0.9rem;
  line-height: 1.25;
  color: var(--muted-foreground);
}

.throw {
  width: 14rem;
  font-weight: 700;
}

kbd {
  border-color: rgb(255 255 255 / 0.5);
  background: none;
  color: inherit;
}

.watching { justify-content: end; }
.stop kbd { border-color: var(--thread); }

@media (hover: none) {
  kbd { display: none; }
}

@media (max-width: 900px), (max-height: 500px) {
  .hint { display: none; }
  .arcs { margin-right: auto; }
}

@media (max-width: 700px), (max-height: 500px) {
  .controls {
    flex-wrap: wrap;
    gap: 0.4rem;
    padding: 5px 0.75rem;
  }

  button {
    min-height: 40px;
    padding-inline: 0.5rem;
  }

  .arcs { flex: 100%; }
  .arcs button, .throw, .stop { flex: 1; }
}

/* A phone on its side has one row of buttons. */
@media (min-width: 560px) and (max-height: 500px) {
  .arcs { flex: 3; }
  .throw, .stop { flex: 2; }
}
