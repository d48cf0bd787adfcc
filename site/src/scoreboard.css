.scoreboard {
  grid-area: scoreboard;
  display: flex;
  align-items: center;
  gap: 0.25rem 0.4rem;
  padding: 0.5rem 0.75rem;
  background: var(--cream);
  border-bottom: 2px dashed var(--thread);
}

hgroup {
  display: block;
  white-space: nowrap;
}

h1 {
  margin: 0;
  font-size: 1.4rem;
}

hgroup p {
  margin: 3px 0 0;
  font-size: 0.8rem;
  font-weight: 700;
  line-height: 1;
  color: var(--primary-text);
}

.counts {
  display: flex;
  gap: 1.25rem;
  margin: 0 0.5rem 0 0;
  text-align: center;
  white-space: nowrap;
}

.counts div { display: block; }

dt {
  font-size: 0.72rem;
  letter-spacing: 0.05em;
  text-transform: uppercase;
  color: var(--muted-foreground);
}

dd {
  margin: 0;
  font: bold 1.3rem/1.15 var(--font-heading);
  font-variant-numeric: lining-nums tabular-nums;
}

.score dd {
  min-width: 4em;
  color: var(--primary-text);
}

.ribbon {
  position: relative;
  flex: 1;
  height: 36px;
  margin-inline: 1rem;
  background: linear-gradient(#5c7ba1, #5c7ba1) center / 100% 6px no-repeat;
}

.bead {
  position: absolute;
  bottom: 23px;
  width: 8px;
  height: 11px;
  translate: -50%;
  border: 1.5px solid #8b7a6a;
  border-radius: 4px;
  background: var(--cream);
}

.bead.near { top: 23px; }
.bead-child { height: 8px; }
.bead-tall, .bead-stilts { height: 15px; }

.bead.pleased {
  border-color: var(--primary);
  background: var(--primary);
}

.needle {
  position: absolute;
  top: 50%;
  width: 16px;
  height: 11px;
  translate: -50% -50%;
  border: 2px solid var(--ink);
  border-radius: 5px;
  background: #f2b33d;
}

@media (max-width: 760px) {
  .scoreboard {
    flex-wrap: wrap;
    justify-content: space-between;
    column-gap: 0.5rem;
    padding-inline: 0.75rem;
  }

  hgroup { flex: 1; }
  h1 { font-size: 1.15rem; }

  .counts {
    order: 1;
    flex: 100%;
    justify-content: space-around;
  }

  .ribbon {
    order: 2;
    flex: 100%;
  }
}

@media (max-width: 700px), (max-height: 500px) {
  .scoreboard {
    row-gap: 0;
    padding-block: 0;
  }

  .counts {
    gap: 0.5rem;
    margin: 0;
  }

  dt { line-height: 1.2; }
  dd { font-size: 1.15rem; }
  .bead { bottom: 21px; }
  .bead.near { top: 21px; }
}

/* A phone on its side has the whole scoreboard in one row. */
@media (min-width: 560px) and (max-height: 500px) {
  .scoreboard {
    flex-wrap: nowrap;
    column-gap: 0.25rem;
    padding: 1px 0.25rem;
  }

  /* A touch screen would make these higher than the ribbon. */
  button {
    width: 36px;
    min-width: 0;
    height: 36px;
    min-height: 0;
  }

  hgroup { flex: none; }
  h1 { font-size: 1rem; }

  .counts {
    order: 0;
    flex: none;
  }

  dt {
    letter-spacing: 0;
    text-transform: none;
  }

  .ribbon {
    order: 0;
    flex: 1;
    margin-inline: 0.6rem;
  }

  .bead { width: 6px; }
}
