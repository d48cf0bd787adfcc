.caption {
  grid-area: stage;
  align-self: start;
  z-index: 1;
  margin: 0.6rem 0.75rem 0;
  text-align: center;
  pointer-events: none;
}

span {
  display: inline-block;
  padding: 0.4rem 1rem;
  border-radius: 1rem;
  background: rgb(59 43 58 / 0.88);
  color: var(--cream);
  font-size: 0.95rem;
  line-height: 1.3;
}

/* A small window gives it a strip of its own. That's always as high as the longest caption, so the
   street doesn't move when the words change. */
@media (max-width: 700px), (max-height: 500px) {
  .caption {
    grid-area: caption;
    display: grid;
    align-items: safe center;
    height: calc(var(--lines, 2) * 1rem + 4px);
    margin: 0;
    overflow-y: auto;
    background: var(--ink);
    pointer-events: auto;
  }

  span {
    padding: 0 0.5rem;
    background: none;
    font-size: 0.82rem;
    line-height: 1rem;
  }
}

@media (max-width: 640px) {
  .caption { --lines: 3; }
}

@media (max-width: 440px) {
  .caption { --lines: 4; }
}
