# Throws from the Float

A seamstress rides a parade float with one basket of handmade favors and a whole street to please. Every throw inherits the float's motion, and the tall people in top hats catch everything meant for children. There are four named streets and 999 numbered ones, and each ends with a crowd picture that you can save.

It's a web page, written in Stet and drawn on a 2D canvas. Stet's pages are experimental, and this one has been tried only in Chromium.

    stet run --watch    # serves it at http://127.0.0.1:8080
    stet test           # needs Node 22.15 or later, and Chromium
    stet test --scripts # also resets Chromium's graphics, and needs Python 3
    stet prove
    stet release        # writes the site to site/dist

## How to play

1. **Press on the street** (or Space) to pause. Drag the blue pin (or use the arrow keys) to where you'd throw if the float were standing still.
2. **Choose** a quick dart, an easy toss or a high lob (1, 2, 3). The gold beads show the drift and the red thread shows the flight. Later streets show less of both.
3. **Throw** (Space), or ride on (Escape).

To get past a top hat, lob a decoy a few steps to one side, pause again once they've gone for it, and dart a favor to the child. Or fill both their hands, if you can spare a favor.

While you aim near a child whom a top hat guards, the caption gives advice. If a favor that's in the air will be that child's, it says "A favor is already on its way to Wren." Otherwise it may say to dart one or warn you of the top hat, but it gives no warning if the throw as it's set would be the child's. A scoop counts for both.

The caption also tells what became of each favor, for 3.5 seconds. Once a throw is made, it doesn't show the news from before it again.

Pleasing half the street earns a bronze rosette, three quarters silver, and everyone gold. The browser keeps your best score on each street. During a ride, M turns the sound off, and ? shows the help.

Space presses a button that you've reached by Tab or Shift+Tab, as Enter does. It goes back to pausing and throwing once you click or tap any button, press on the street or ride on, until the next Tab. An Escape that closes a dialog isn't riding on, and nor is one while the float is already rolling.

### Scooping

At the moment that a favor reaches the ground, whoever is nearest scoops it up, if they're within 0.75 m and have a free hand. That's measured along the ground, to where their feet are then. Of two who are equally near, it goes to the one whose place comes first along the street. With nobody that near, it's dropped, and someone who walks by later leaves it lying.

Everyone scoops, even in a deck chair, on stilts or while chasing another favor, and it takes no time and no step. Nobody plans on it when they judge a flight. A scoop is a catch in every way, except that the caption for someone new reads "Old Fen scooped up the red heart!"

### Numbered streets

Type a number from 1 to 999 on the menu's fifth card, and press Ride (Enter). Spaces round it and leading zeros are ignored, and anything else but digits is refused. The field starts at the lowest number without a gold, or else at 1. Grand Parade leads on to Street 1, and each number to the next, as far as 999.

A number is always the same street, on any device and any visit, so friends can compare scores. No two numbers share a road or a crowd, and each keeps its own best score.

| Numbers | People | Spare favors | m/s | Guide | Guarded children | Bumps | Stilts |
|-|-|-|-|-|-|-|-|
| 1–99 | 12–16 | 3 | 2.0 | 100% | 2+ | none | none |
| 100–499 | 17–22 | 2 | 2.5 | 55% | 3+ | 4+ | any |
| 500–999 | 23–29 | 1 | 3.0 | 40% | 5+ | 6+ | 1+ |

A guarded child stands further back than a top hat, within 2 m. Each street lasts 25 to 45 seconds, bends both ways, uses both sidewalks and has a deck chair. No name repeats on it, and nobody is hidden behind someone taller.

### Show me how

Every ending has "Show me how". The seamstress rides that street by herself, the same way every time, and pleases everyone with at least one decoy. Her throws are ones that you could have made, at least a quarter second of riding apart. Before each she stops for 1.5 seconds to show her pin, arc and guide, and the caption says what it's for, which always comes true. It goes on saying so until there's newer news or she stops again.

**Hold** (Space) and the help both hold her ride, and nothing moves her pin or throws for her. When she finishes, or you **Stop watching** (Escape), you're back at your own ending. "All streets" leaves without asking. Watching never changes your best scores or your picture.

### The crowd picture

The ending opens with the whole picture and the score in view, after your ride and after hers. The picture is shown smaller if the window needs that, and a stray Space presses nothing and doesn't scroll it away.

Press the picture, or Enter on it, to enlarge it and scroll around, with letters at least 10 pixels high. "Close" or Escape returns. The saved file is the same either way. The picture comes back after a reset of the browser's graphics, enlarged or not, and saves as it did before.

## The rules

The rules in this first list are proved, for any street and any throws, with three limits that they share:

- Time moves in ticks of 1/120 s, which the owner has judged fine enough, and catches are decided only at a tick. So the second hand to come within reach during a tick can win, and a graze between two ticks is missed. A scoop goes by where feet are at the first tick after the landing, which for a runner can be about 2 cm further on.
- The measuring is only tested: where a favor is and where it lands, how far someone is from it, how much arm they have to spare, and how far the float has come.
- It's only tested that the page gives these rules the right figures, and shows and saves their answers.

The rules:

- **Nobody holds more than two favors.**
- **A favor goes to the first free hand that can reach it.** It never flies on past a tick at which a free hand can reach it. If several can, it goes to whoever has the most arm to spare.
- **A favor that lands is scooped up by the nearest free hand within 0.75 m, and is dropped if there's none.** A tie goes to whoever is listed first in the crowd. That the list is in order along the street is only tested.
- **Nothing changes a flight once it's thrown,** nor the street, nor anyone's build or place. A throw moves nobody and takes no time.
- **People in deck chairs never move, and nobody outruns their pace,** even when they're jostled. That's 1.6 m/s for a child, 2 for a grown-up, 2.8 for a top hat and 1.9 on stilts, with 0.02 mm a tick allowed for rounding.
- **Someone who picks a favor to chase, and a spot to meet it, doesn't change their mind until it comes down** or they have enough. Enough is two for a top hat, on stilts or not, and one for everyone else. Anyone who wants more and isn't chasing picks a favor if they judge one to be worth it. That judgment is only tested, and so is that they then run to the spot, at their pace.
- **Each favor is caught, dropped or still in the basket** when the parade is over. Until then it may also be in the air, and those four counts always add up to the basket that she started with. A favor is dropped only when it reaches the ground, and once it's caught or dropped, it stays so. That every favor does come down is only tested.
- **She can throw until the basket is empty or the float finishes,** and the parade is over once it has finished and nothing is in the air.
- **The score counts different people pleased.** A person's first catch adds one, and their second catch, a throw or a drop adds nothing.
- **Half the street earns bronze, three quarters silver, and everyone gold.**
- **Recording a score keeps the better of it and that street's best,** and lowers no other street's. Reading the saved scores is only tested. That includes ignoring one that the street couldn't have given, and using a newer one from another tab.
- **The search for the lowest number without a gold skips none,** and comes up empty only if all 999 have one. Telling whether a saved score is a gold is only tested.
- **Each named street is set to show less of the guide than the one before.**
- **A numbered street is set to have the people and the spare favors of its row.** That a ride then starts with that many of each is only tested.
- **A name is put only where it was found to be clear of the other names, and of everyone's head and trunk,** wherever people stand. Working out their sizes and whether two of them overlap is only tested, and so is that a place is always found.
- **In a shown ride, nothing moves while she's stopped, and she makes only the throw that she has been showing,** after 1.5 seconds of ticks. She starts with a player's street, crowd and basket.
- **The code that starts, steps and stops a shown ride never records a score.** That the rest of the page leaves your best scores, your ending and your picture alone while you watch is only tested.

Tests can't read words from a canvas, so the wording that matters is proved too, assuming that Stet's page runtime behaves as its model says. The lettering isn't proved, and nor is that every person, count and cheer gets drawn at all. A test looks for every name and both counts in a saved picture, and measures that each is lettered to its last character.

- The crowd picture's title has the street's name, the score and the size of the crowd. Each person who is drawn has one tag, with their own name. The tags for favors left in the basket and dropped have the right counts.
- A cheer says "+1" only for news of someone newly pleased, and then gives their name. That the news matches what happened is only tested.

Four things are checked as the page runs, and would panic. Everyone has to be within 10 km of the start, which the proof about pace needs. A throw's aim has to be a finite number, and a score that's recorded can't be more than the street's crowd. A shown ride has to have a throw for everyone, and each has to be accepted.

These aren't proved, but are tested on every street that they apply to, which is up to 1,003:

- Every street can be won. The shown ride's throws, made at the same moments in a player's ride, are all accepted and earn gold. None has its pin more than 10 m away, they're at least a quarter second apart, there's a decoy among them, and every caption comes true. Her pin is in view at five window sizes, from a phone's to a laptop's.
- Each numbered street fits its row of the table and the paragraph under it, and no two share a road or a crowd.
- A number is always the same street. A test holds a fingerprint of all 999, so a change to any of them fails it. Stet says that its random numbers and its floats are the same on every machine.
- One well-aimed toss for each person leaves at least two children out.

These are only tested, on examples:

- A throw inherits the float's speed, its heading and swing on a bend, and its rise or fall on a bump. The tests compare landings with ones worked out by hand.
- Spectators take a moment to react, pick a spot near their place, keep clear of each other, and go back afterward. A decoy gets a favor past a top hat.
- A scoop has a catch's cheer and sound, and takes no step. The caption says "scooped up" for someone new, and "caught" if they took it in the air.
- The caption's advice is about the child who is aimed at. It says to dart one only if a dart that lands 0.6 m past their feet would be theirs, and nothing in the air will be. It never warns of a throw that they would get. A test draws 1,500 cases, and compares it with what really happens.
- The caption has only the news that came after the last throw. Tests read it at every tick of drawn rides, both a player's and shown ones.
- What's typed on the fifth card is read as it's described above, and each number keeps its own best score beside those already saved.
- Her throws on Streets 1, 3 and 412 win gold when they're made with a mouse, and on Street 412 they have the same fates on a laptop and a phone.
- Nothing moves her pin or throws for her, Hold and the help stop her, and every way of stopping leaves the ending, the saved picture and the best scores as they were.
- The action pauses while a throw is set, and while a dialog is open. Holding Space, a double click or an interrupted touch throws nothing, and an interrupted drag lets go of the pin. Only the arrow keys repeat when they're held.
- Space on a button that was tabbed to presses it once, however long it's held, and spends no favor unless that button is Throw. A Tab inside a dialog doesn't count, and nor does one with Alt, Ctrl or ⌘. Every way of riding on gives Space back, whichever button was tabbed to.
- In a window that's at most 500 pixels high or 700 wide, the caption has a strip of its own and hides none of the street, which stays put as the words change. In a larger one it lies on the street.
- At 667 by 375, 740 by 360, 800 by 360 and 360 by 640, with or without a touch screen, the street is at least 230 pixels high. The longest caption, the counts, the ribbon and every button show whole, and the five buttons for throwing are at least 40 pixels each way. The same goes for watching, with its two buttons, and the menu's five cards show whole without scrolling.
- The ending opens on the whole picture and the score, on three streets at seven sizes, and every button can be scrolled to. The widest and the tallest of all the pictures fit with the score in windows from 320 by 430 and 480 by 240 up to 1920 by 1180.
- Scrolling the enlarged picture brings every name into view on a phone, with capitals at least 10 pixels high.
- While people stand in their own places on a street that's at least that high, each name is just over its owner's head or under their feet. The edge of the view can still cut a name off, as it can a person.
- The page asks before "All streets" or a reload loses a ride that has throws. The ride itself isn't saved.
- No note is played while the sound is off, and the menu's parade stands still for someone who asks for reduced motion.
- People are drawn where they've stepped to, reaching for a favor or holding what they caught. The guide shows 100%, 70%, 55% and 40% of a flight on the four named streets. The tests sample the canvas's pixels.
- The scoreboard, the rosette, the best scores, the crowd picture and its list show what happened. The saved file is that picture, and saving leaves the page's own as it was.

A reset of the graphics is tested by test/graphics_reset.py, which restarts Chromium's GPU process at Thimble Lane's ending: with the picture plain and enlarged, as the ending opens, and as the picture is saved. The screen has to look as it did, and the file has to have the same bytes. It does all that again with the picture forced onto the GPU, where one pixel in 2,000 may differ, as it may on the screen. That GPU is SwiftShader, which is software, so no real graphics card or driver is tested, and nor is another browser. slow/street_reset.py does the same for the street and the menu, and the gate doesn't run it.

Nothing checks how the music and the effects sound. No test times a start, either. By hand, one of the costliest shown rides took 0.2 s to plan in Chromium on a desktop processor, and making a street takes far less. No test times a drag. By hand, on Grand Parade, the advice typically took 2 ms for a move of the pin with three lobs in the air, and 6 ms with 25. On coming to another child it took up to 11 ms and 24 ms.

### Limits that the owner has chosen to leave

- A scoop goes by where feet are at the first tick after the landing, so for someone who is moving the 0.75 m can be off by about 2 cm.
- In a window that's too large for the caption's strip, which is one over 700 pixels wide and 500 high, the caption may lie over people.
- The pin starts at the nearest person who is still hoping, so it may start out of view when they are. A press on the street brings it back.

### Where the brief was silent

- Catching takes no skill. Anyone with a free hand takes a favor that passes within reach, even if they're chasing another.
- Someone who already holds two can't scoop, however near they are. The favor goes to the nearest person within 0.75 m who has a free hand, or else is dropped.
- Top hats chase until they hold two. Everyone else stops chasing at one, and people in deck chairs never move.
- People go round each other, and wait if there's no room to.
- A dropped favor stays on the ground, and no throw is taken after the finish.
- She can throw ten meters, before the float adds its part.
- The fifth card asks for a number from 1 to 999 as soon as the field holds anything else, without waiting for Ride.
- People on stilts wear top hats, but the table's guarded children are counted without them.
- In a shown ride, a decoy is also that top hat's own favor, and it may be for someone in a deck chair. She shows as much of the guide as that street gives you. Her ride has no fanfare.

## The code

It's all in site/src, apart from the scripts in test/ and slow/ that reset the graphics.

| Part | Files |
|-|-|
| The rules, with no vars or views | `basket`, `catching`, `parade` and `medals` have most of the claims above. `street`, `flight`, `spectator` and `vector` have the motion, and `routes` has the streets, which are `named` or `numbered` |
| The numbered streets | `numbered` has the table and the roads, and `crowds` has the people. Any change to what they draw at random changes the streets |
| The shown ride | `planner` finds the throws by trying them on a copy of the parade, and `showing` rides them |
| The caption's words | `commentary`, which also tries throws on a copy of the parade |
| The state | `game`, with `records`, and `sound`, which plays through `speaker` |
| The views | `app`, `menu`, `stage`, `scoreboard`, `controls`, `caption`, `picture` and `help` |
| The drawings | `art/`, placed by `camera`, `seating` and `names` |

The page uses Stet's look, icons, dialogs and shortcuts. It leaves out extra/data_table, because "Who got what" is the picture's caption: a list of names in columns, with nothing to sort, filter or select. It leaves out tooltips too, and has the buttons' tips in the help. Once an arc had been clicked, any key brought up its tooltip, which then stayed over the street and took an Escape. And it leaves out extra/zoomable for the enlarged picture, which has to scroll and to keep its letters 10 pixels high. That part pans by dragging, and zooms out to the whole picture.
