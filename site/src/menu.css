.menu {
  position: absolute;
  inset: 0;
  z-index: 1;
  display: flex;
  flex-direction: column;
  align-items: center;
  justify-content: space-between;
  gap: 1rem;
  padding: 1.25rem;
  overflow-y: auto;
}

header, .street-card {
  border-radius: 16px;
  box-shadow: 0 5px 16px rgb(59 43 58 / 0.35);
}

header {
  max-width: 42rem;
  padding: 1rem 2rem 1.25rem;
  background: #c23a52;
  color: var(--cream);
  text-align: center;
  outline: 2px dashed rgb(255 248 234 / 0.7);
  outline-offset: -9px;
}

h1 {
  margin: 0 0 0.25rem;
  font-size: clamp(1.7rem, 6vw, 3rem);
  font-style: italic;
  color: inherit;
}

p {
  margin: 0;
  font-size: clamp(0.9rem, 3vw, 1.05rem);
  line-height: 1.35;
}

header button { margin-top: 0.6rem; }

nav {
  display: grid;
  grid-template-columns: repeat(4, 1fr) 1.15fr;
  gap: 0.8rem;
  width: min(100%, 84rem);
}

.street-card {
  position: relative;
  display: flex;
  align-items: center;
  gap: 0.4rem;
  height: auto;
  padding: 1rem 1.15rem;
  background: var(--cream);
  color: var(--ink);
  text-align: left;
  white-space: normal;
}

button.street-card {
  cursor: pointer;
  transition: translate 0.15s;
}

.street-card::before {
  content: "";
  position: absolute;
  inset: 6px;
  border: 2px dashed var(--thread);
  border-radius: 11px;
  pointer-events: none;
}

button.street-card:hover { translate: 0 -4px; }
.suggested { background: #ffe2a0; }

.words {
  display: grid;
  flex: 1;
  align-self: stretch;
  grid-template-rows: auto 1fr auto;
  gap: 0.15rem;
}

strong { font: bold 1.3rem var(--font-heading); }
button strong::after { content: "\a0→"; }
.blurb { line-height: 1.3; }

small {
  font-size: 0.85rem;
  font-weight: 700;
  color: var(--primary-text);
}

.numbered { flex-wrap: wrap; }

[role="alert"] {
  display: flex;
  align-items: center;
}

.entry {
  display: flex;
  flex: 100%;
  gap: 0.4rem;
}

input {
  flex: 1;
  width: 4rem;
  min-width: 0;
  background: #fffdf6;
}

/* Where five cards won't go in a row, the fifth has a low one of its own. */
@media (max-width: 1200px) {
  nav { grid-template-columns: repeat(4, 1fr); }

  .numbered {
    grid-column: 1 / -1;
    flex-wrap: nowrap;
  }

  .entry { flex: 0 0 8.5rem; }

  /* The cards don't jump when the field is emptied. */
  [role="alert"] { min-height: 4.25rem; }
}

@media (max-width: 860px) {
  .menu { padding: 0.75rem; }
  header { padding-inline: 1.25rem; }

  nav {
    grid-template-columns: 1fr 1fr;
    gap: 0.5rem;
  }
}

@media (max-width: 560px), (max-height: 560px) {
  .street-card {
    --rosette-width: 1.5rem;
    padding: 0.9rem;
  }

  strong { font-size: 1.05rem; }
  button strong::after { content: none; }
  .blurb { display: none; }
  [role="alert"] { min-height: 2.75rem; }
}

@media (min-width: 640px) and (max-height: 560px) {
  header { padding-block: 0.6rem 0.9rem; }
  h1 { font-size: 1.7rem; }
  p { font-size: 0.9rem; }
  nav { grid-template-columns: repeat(4, 1fr); }
}
