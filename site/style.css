@import "stet/look";

@palette { color: #c23a52; gray: warm }

:root {
  --ink: #3b2b3a;
  --cream: #fff8ea;
  --linen: #f3e7cf;
  --thread: #c9a877;
  --font-size: 15px;
  --radius: 12px;
  --font-heading: "Iowan Old Style", "Palatino Linotype", Palatino, Georgia, serif;
}

main {
  min-height: 100dvh;
  background: var(--linen);
  color: var(--ink);
}

button:not(.primary, .ghost, .plain, [aria-pressed="true"]) {
  border: 1.5px solid var(--thread);
  background: #fffdf6;
  color: var(--ink);

  &:hover:enabled { background: #ffe2a0; }
}

dialog { background: var(--cream); }

.game {
  display: grid;
  grid-template: "scoreboard" "caption" "stage" minmax(0, 1fr) "controls" / 100%;
  height: 100dvh;
}

.stage {
  position: relative;
  grid-area: stage;
  overflow: hidden;
}

.street {
  position: absolute;
  inset: 0;
  width: 100%;
  height: 100%;
  cursor: crosshair;
  touch-action: none;
}

.street.watched { cursor: default; }

/* A faint weave over the whole street makes it look like cloth. */
.stage::after {
  content: "";
  position: absolute;
  inset: 0;
  pointer-events: none;
  background:
    repeating-linear-gradient(0deg, rgb(255 255 255 / 0.05) 0 1px, transparent 1px 3px),
    repeating-linear-gradient(90deg, rgb(60 40 30 / 0.04) 0 1px, transparent 1px 3px);
}

.stage.paused::after { box-shadow: inset 0 0 70px 6px rgb(59 43 58 / 0.45); }
