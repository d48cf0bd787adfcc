# Throws from the Float

A seamstress rides a parade float with one basket of handmade favors and a whole street to please. Every throw inherits the float's motion, and the tall people in top hats catch everything meant for children. There are four named streets and 999 numbered ones, and each ends with a crowd picture that you can save.

The game is a web page, written in Stet and drawn on a 2D canvas. Stet's pages are experimental, and this one has been tried only in Chromium.

## Your first catch

You need Stet, and Node 22.15 or later. Run this in the project's folder:

    stet run --watch

1. Open http://127.0.0.1:8080 and click **Thimble Lane**.
2. Within six seconds, press **Space**. The float stops, and a blue pin aims at Robin.
3. The float will carry your throw to the right, so press the **left arrow** eight times.
4. Press **Space** to throw. About a second later, the caption says "Robin caught the red heart!"

## How to play

1. **Pause** by pressing on the street, or with Space.
2. **Aim** by dragging the pin, or with the arrow keys, to where you'd throw if the float were standing still. The gold beads show the drift, and the red thread shows the flight.
3. **Choose** a quick dart, an easy toss or a high lob, with its button or with 1, 2 or 3.
4. **Throw** with Space, or ride on with Escape.

To get past a top hat, lob a decoy a few steps to one side, pause again once they've gone for it, and dart a favor to the child. If you can spare a favor, you can fill both their hands instead. During a ride, M turns the sound off and ? shows the help.

## The rules

**A rule in a list headed "Proved" holds for any street and any throws. Any other rule is only tested.** [How it's checked](#how-its-checked) says what the proofs rest on, and how far the tests go.

### Throwing

She can throw ten meters, before the float adds its speed, its heading and swing on a bend, and its rise or fall on a bump. The action pauses while you set a throw, and while a dialog is open.

The pin starts at the nearest person who has no favor and isn't chasing one. They may be out of view, and then a press on the street brings the pin back. The four named streets show 100%, 70%, 55% and 40% of a flight.

Proved:

- She can throw until the basket is empty or the float finishes. The parade is over once it has finished and nothing is in the air.
- A throw moves nobody and takes no time. Nothing changes a flight once it's thrown, nor the street, nor anyone's build or place.
- Each named street is set to show less of the guide than the one before.

### Chasing

Spectators take a moment to react, pick a spot near their place, run to it at their pace, and go back afterward. They go round each other, and wait if there's no room to.

Proved:

- Someone who picks a favor, and a spot to meet it, doesn't change their mind until it comes down or they have enough. Enough is two for a top hat, which includes everyone on stilts, and one for everyone else.
- Anyone who wants more and isn't chasing picks a favor if they judge one to be worth it. That judgment is only tested.
- People in deck chairs never move, and nobody outruns their pace, even when they're jostled. That's 1.6 m/s for a child, 2 for a grown-up, 2.8 for a top hat and 1.9 on stilts, with 0.02 mm a tick allowed for rounding.

### Catching and scooping

Catching takes no skill, and a favor that nobody catches in the air can still be scooped up as it lands. Everyone does both, even in a deck chair, on stilts or while chasing another favor. A scoop takes no time and no step, and nobody plans on one when they judge a flight. It counts as a catch in every way, except that the caption for someone new reads "Old Fen scooped up the red heart!"

Proved:

- Nobody holds more than two favors.
- A favor goes to the first free hand that can reach it, and never flies on past a tick at which one can. If several can, it goes to whoever has the most arm to spare.
- A favor that lands is scooped up by the nearest person with a free hand, if their feet are within 0.75 m of it along the ground. Otherwise it's dropped. A tie goes to whoever is listed first in the crowd. That the list is in order along the street is only tested.
- A favor is dropped only when it reaches the ground. Once it's caught or dropped it stays so, even if someone walks by.
- Each favor is caught, dropped, in the air or still in the basket, and those counts always add up to the basket that she started with. That every favor does come down is only tested.

Time moves in ticks of 1/120 s, and catches are decided only at a tick. So the second hand to come within reach during a tick can win, and a graze between two ticks is missed. A scoop goes by where feet are at the first tick after the landing, which for someone who is moving can be off by about 2 cm.

### Scores

The browser keeps your best score on each street. It ignores a saved score that the street couldn't have given, and uses a newer one from another tab. A damaged save shows no best scores, and gives no notice. A ride itself isn't saved, so the page asks before "All streets" or a reload loses one that has throws.

Proved:

- The score counts different people pleased. A person's first catch adds one, and their second catch, a throw or a drop adds nothing.
- Pleasing half the street earns a bronze rosette, three quarters silver, and everyone gold.
- Recording a score keeps the better of it and that street's best, and lowers no other street's.

### The caption

The caption tells what became of each favor, for 3.5 seconds. It never shows news from before the last throw.

While you aim near a child whom a top hat guards, it gives advice about that child, and counts a scoop as theirs:

- If a favor that's in the air will be theirs, it says "A favor is already on its way to Wren."
- Otherwise it may say to dart one, but only if a dart that lands 0.6 m past their feet would be theirs.
- It may warn you of the top hat instead, but never if the throw as it's set would be the child's.

### Numbered streets

Type a number from 1 to 999 on the menu's fifth card, and press Ride or Enter. Spaces round it and leading zeros are ignored, and the card asks for a number as soon as the field holds anything else. The field starts at the lowest number without a gold, or else at 1. Grand Parade leads on to Street 1, and each number to the next, as far as 999.

A number is always the same street, on any device and any visit, so friends can compare scores. No two numbers share a road or a crowd.

| Numbers | People | Spare favors | m/s | Guide | Guarded children | Bumps | Stilts |
|-|-|-|-|-|-|-|-|
| 1–99 | 12–16 | 3 | 2.0 | 100% | 2+ | none | none |
| 100–499 | 17–22 | 2 | 2.5 | 55% | 3+ | 4+ | any |
| 500–999 | 23–29 | 1 | 3.0 | 40% | 5+ | 6+ | 1+ |

The table counts a child as guarded if they stand further back than a top hat who isn't on stilts, and within 2 m. Each street lasts 25 to 45 seconds, bends both ways, uses both sidewalks and has a deck chair. No name repeats on it, and nobody is hidden behind someone taller. On these streets and the named ones, one well-aimed toss for each person leaves at least two children out.

Proved:

- A street is set to have the people and the spare favors of its row. That a ride then starts with that many of each is only tested.
- The search for the lowest number without a gold skips none, and comes up empty only if all 999 have one. Telling whether a saved score is a gold is only tested.

### Show me how

Every street can be won, and "Show me how" at its ending shows a way. The seamstress rides it by herself, the same way every time, and pleases everyone with at least one decoy. A decoy is also that top hat's own favor, and it may be for someone in a deck chair. Her throws are at least a quarter second of riding apart, and would earn you gold if you made them at the same moments.

She stops before each throw to show her pin, her arc and as much of the guide as that street gives you. The caption says what the throw is for, which always comes true, and goes on saying so until there's newer news or she stops again.

Hold (Space) and the help both hold her ride, and nothing moves her pin or throws for her. When she finishes, with no fanfare, or you Stop watching (Escape), you're back at your own ending. "All streets" leaves without asking. Watching never changes your best scores, your ending or your picture.

Proved:

- She starts with a player's street, crowd and basket.
- Nothing moves while she's stopped, and she makes only the throw that she has been showing, after 1.5 seconds of ticks.
- The code that starts, steps and stops her ride never records a score.

### The crowd picture

The ending opens with the whole picture and the score in view, after your ride and after hers. The picture is shown smaller if the window needs that, and every button can be scrolled to. A stray Space presses nothing, and doesn't scroll the picture away.

Press the picture, or Enter on it, to enlarge it and scroll to any name, with capitals at least 10 pixels high. "Close" or Escape returns. The saved file is the same picture either way, and saving leaves the page's own as it was. After a reset of the browser's graphics, the picture comes back and saves as it did before.

Proved:

- The title has the street's name, the score and the size of the crowd.
- Each person who is drawn has one tag, with their own name. The tags for favors left in the basket and dropped have the right counts.

### Keys, clicks and sound

Space presses a button that you've reached by Tab or Shift+Tab, as Enter does, and spends no favor unless that button is Throw. It goes back to pausing and throwing once you click or tap any button, press on the street or ride on, until the next Tab. A Tab inside a dialog doesn't count, and nor does one with Alt, Ctrl or ⌘. An Escape isn't riding on if it closes a dialog, or if the float is already rolling.

Only the arrow keys repeat when they're held. Holding Space, a double click or an interrupted touch throws nothing, and an interrupted drag lets go of the pin. No note is played while the sound is off, and the menu's parade stands still if you ask for reduced motion.

### What's on the screen

People are drawn where they've stepped to, reaching for a favor or holding what they caught. The scoreboard, the rosette, the picture and its list show what happened.

In a window that's at most 500 pixels high or 700 wide, the caption has a strip of its own and hides none of the street, which stays put as the words change. In a larger one it lies on the street, and may hide people.

On a phone, the street is at least 230 pixels high, and the five buttons for throwing are at least 40 pixels each way. The longest caption, the counts, the ribbon and every button show whole, whether you ride or watch, and so do the menu's five cards. On a street that's at least that high, the name of someone who stands in their own place is just over their head or under their feet. The edge of the view can still cut a name off, as it can a person.

Proved:

- A name is put only where it was found to be clear of the other names, and of everyone's head and trunk, wherever people stand. Working out their sizes and whether two overlap is only tested, and so is that a place is always found.
- A cheer says "+1" only for news of someone newly pleased, and then gives their name. That the news matches what happened is only tested.

## How it's checked

    stet prove          # proves the claims
    stet test           # needs Chromium
    stet test --scripts # also runs test/, and needs Python 3
    stet release        # writes the site to site/dist

### What the proofs rest on

- The measuring is only tested, partly against landings that were worked out by hand. That covers where a favor is and where it lands, how far someone is from it, how much arm they have to spare, and how far the float has come.
- It's only tested that the page gives the rules the right figures, and shows and saves their answers.
- The proofs about words on a canvas assume that Stet's page runtime behaves as its model says. They don't cover the lettering, or that every person, count and cheer gets drawn at all. Tests sample the canvas's pixels, and measure that every name and both counts in a saved picture are lettered to the last character.
- Four things are checked as the page runs, and would panic. Everyone has to be within 10 km of the start, which the proof about pace needs. A throw's aim has to be a finite number. A recorded score can't be more than the street's crowd. A shown ride has to have a throw for everyone, and each has to be accepted.

### How far the tests go

A rule that isn't proved is tested on examples. These tests go further, or have limits of their own:

- **The streets.** The rules for numbered streets are tested on all 999, and a fingerprint notices a change to any of them. Stet says that its random numbers and its floats are the same on every machine.
- **The shown rides.** All 1,003 are replayed as a player's, with her pin in range and in view at five window sizes. Those of Streets 1, 3 and 412 are also made with a mouse, and Street 412 has the same fates on a laptop and a phone.
- **The caption.** Its advice is compared with what really happens in 1,500 drawn cases, and its news is read at every tick of drawn rides, both a player's and shown ones.
- **Small windows.** A phone here is 667 by 375, 740 by 360, 800 by 360 or 360 by 640, with or without a touch screen. The ending is opened on three streets at seven sizes. The widest and the tallest of all the pictures fit with the score in windows from 320 by 430 and 480 by 240 up to 1920 by 1180.
- **A reset of the graphics.** test/graphics_reset.py restarts Chromium's GPU process with the picture plain and enlarged, as the ending opens, and as the picture is saved. One pixel in 2,000 may differ on the screen. The file has to have the same bytes, except in a second run that forces the picture onto the GPU, which gets the screen's allowance. That GPU is software, so no real graphics card or driver is tested. slow/street_reset.py does the same for the street and the menu, and has to be run by hand.

Nothing checks how the music and the effects sound, and no test times anything. Timed by hand in Chromium on a desktop processor, one of the costliest shown rides took 0.2 s to plan, and making a street takes far less. On Grand Parade, the advice typically took 2 ms for a move of the pin with three lobs in the air, and 6 ms with 25. On coming to another child it took up to 11 ms and 24 ms.

## The code

The program and its tests are in site/src.

| Part | Files |
|-|-|
| The rules, with no vars or views | `basket`, `catching`, `parade` and `medals` have most of the claims. `street`, `flight`, `spectator` and `vector` have the motion. `throws` works out a throw and tries it on a copy of the parade, and `guarding` says who guards whom |
| The streets | `routes` has them all, and they're `named` or `numbered`. `crowds` has a numbered street's people. Any change to what `numbered` or `crowds` draws at random changes the streets |
| The seamstress's own throws | `planner` finds a shown ride's, and `showing` rides them. `autopilot` throws behind the menu |
| The caption's words | `commentary` has them all |
| The state | `game` has the phase, and moves on the menu's `demo`, the player's `ride` or the `watching`, by the `clock`. Beside it are `aiming`, `leaving`, `records` and `sound`, which plays through `speaker` |
| The views | They are `app`, `menu`, `stage`, `scoreboard`, `controls`, `caption`, `picture` and `help`. `space_bar` and `double_click` decide which presses count |
| The drawings | They're in `art/`, and are placed by `camera`, `seating` and `names` |
| The tests' helpers | `helpers.tests` has those for the rules, and `player.tests` those for the page |

The page uses Stet's look, icons, dialogs and shortcuts, and leaves out three of its parts:

- It doesn't use extra/data_table, because "Who got what" is a list of names with nothing to sort, filter or select.
- It doesn't use tooltips, and has the buttons' tips in the help. Once an arc has been clicked, any key would bring up its tooltip, which would stay over the street and take an Escape.
- It doesn't use extra/zoomable, which pans by dragging and zooms out to the whole picture. The enlarged picture has to scroll, and to keep its letters large.
