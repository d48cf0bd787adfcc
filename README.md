# Throws from the Float

A seamstress rides a parade float with one basket of handmade favors and a whole street to please. Every throw inherits the float's motion, and the tall people in top hats catch everything meant for children. There are four streets, and each ends with a crowd picture that you can save.

It's a web page, written in Stet and drawn on a 2D canvas. Stet's pages are experimental, and this one has been tried only in Chromium.

    stet run --watch    # serves it at http://127.0.0.1:8080
    stet test           # needs Node 22.15 or later, and Chromium
    stet prove
    stet release        # writes the site to site/dist

## How to play

1. **Press on the street** (or Space) to pause. Drag the blue pin (or use the arrow keys) to where you'd throw if the float were standing still.
2. **Choose** a quick dart, an easy toss or a high lob (1, 2, 3). The gold beads show the drift and the red thread shows the flight. Later streets show less of both.
3. **Throw** (Space), or ride on (Escape).

To get past a top hat, lob a decoy a few steps to one side, pause again once they've gone for it, and dart a favor to the child. Or fill both their hands, if you can spare a favor.

Pleasing half the street earns a bronze rosette, three quarters silver, and everyone gold. The browser keeps your best score on each street. M turns the sound off, and ? shows the help.

## The rules

These are proved, for any street and any throws:

- **Nobody holds more than two favors.**
- **A favor goes to the first free hand that can reach it.** Time moves in ticks of 1/120 s. After each tick, a favor that was in the air is with someone who can reach it, or else no free hand can reach it. Nobody whose hand is still free had more arm to spare than the catcher. Working out where the favor is, and how much arm someone has to spare, is only tested.
- **Each favor is caught, dropped or still in the basket** when the parade is over. Until then it may also be in the air, and those four counts always add up to the basket that she started with. A favor is dropped only when it reaches the ground, and once it's caught or dropped, it stays so.
- **The score counts different people pleased.** A person's first catch adds one, and their second catch, a throw or a drop adds nothing.

These are only tested:

- A throw inherits the float's speed, its heading and swing on a bend, and its rise or fall on a bump. The tests compare landings with ones worked out by hand.
- Spectators take a moment to react, step in, and can be drawn off by a decoy.
- Everyone on every street can be pleased, and one well-aimed toss for each person leaves some children out.
- The action pauses while a throw is set, and while a dialog is open. Holding Space, a double click or an interrupted touch throws nothing.
- The scoreboard, the aiming guide, the crowd picture and its list show what happened. The tests read the figures, and sample the canvases' pixels.

Nothing checks how the music and the effects sound.

### Where the brief was silent

- Catching takes no skill. Anyone with a free hand takes a favor that passes within reach, even if they're chasing another.
- Top hats chase until they hold two. Everyone else stops chasing at one, and people in deck chairs never move.
- A dropped favor stays on the ground, and no throw is taken after the finish.
- She can throw ten meters, before the float adds its part.

## The code

It's all in site/src.

| Part | Files |
|-|-|
| The rules, with no vars or views | `basket`, `catching` and `parade` have the claims above. `street`, `flight` and `spectator` have the motion, and `routes` has the four streets |
| The state | `game`, with `records` and `sound` |
| The views | `app`, `menu`, `stage`, `scoreboard`, `controls`, `caption`, `picture` and `help` |
| The drawings | `art/`, placed by `camera` and `seating` |

The page uses Stet's look, icons, dialogs and shortcuts. It leaves out extra/data_table, because "Who got what" is the picture's caption: a list of names in columns, with nothing to sort, filter or select.
