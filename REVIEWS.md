# Reviews

## 2027-01-09, of commit 59492b9

One bug, in the keys. I found no lost score, wrong count or panic.

### What I tried

- **The rules:** about 24,000 random throws over all 1,003 streets. Every favor came down, the news matched the score, and everyone got back to their place. Each landing was compared with where people's feet were at that exact moment. Every shown ride earned gold, and on every street each person came into view while in range, at five sizes.
- **The built page in Chromium,** with a mouse, keys and touch, from 360 by 640 to 1366 by 650: double clicks and double taps, keys after the focus is lost, odd text in the number field, two tabs, a worse ride after a better one, and storage that's full or blocked. "Show me how" took under 0.1 s to plan on the nine large streets that I timed.
- **The claims:** I planted seven slips in a copy, and every claim was still proved. README.md now says that those parts are only tested.

### Bugs

1. **After riding on with Escape, Space doesn't go back to pausing.**
   - Input: start Thimble Lane and press Space. Press Shift+Tab twice, to reach "Lob". Press Escape to ride on, and then Space.
   - Right answer: the ride pauses. README.md and the help both say that Space "goes back to pausing and throwing once you click or tap any button, press on the street or ride on", and both give Escape as the key for riding on.
   - What it did: Space pressed "Lob", every time, and the float rolled on past the crowd. If the button that was tabbed to is "All streets" and nothing has been thrown, that Space leaves for the menu.

### For the owner to decide

1. **On a phone that's on its side, the ending opens scrolled past the crowd picture.** Ride Thimble Lane to its end at 740 by 360 or 800 by 360, and only the bottom 42 of the picture's 352 pixels show, with nobody in them. At 667 by 375 it's 50. The player has to think of scrolling up.
2. **The warning about a top hat also shows for a throw that would reach the child.** On Thimble Lane, 17 seconds in, set a dart at Wren's feet. The caption says "Lofty Sam will grab what's meant for Wren. Lob a decoy a few steps to one side first." Throw it, and Wren catches it. On the named streets, 75 of 411 such warnings were wrong, for throws at a child's feet with nothing else in the air. Heeding one can cost a spare favor.
3. **The 0.75 m for a scoop can be off by about 2 cm for someone who is moving.** Feet are taken at the tick after the landing, as README.md says, while the ticket says "at that moment". On Thimble Lane, 14 seconds in, dart one at the spot 1.4 m to the left of Lofty Sam's place and 1.1 m toward the viewer. Sam is 0.768 m from it as it lands, and scoops it up. Of 11,985 random landings, 6 were scooped from beyond 0.75 m, and 6 were dropped within it.
4. **In a window just too large for the caption's strip, the caption still hides people.** At 720 by 510, pause Bobbin Bend at 26.5 seconds. It covers Yuki, and most of Lumi's name.

## 2027-01-09, a second look, of commit df29169

One new bug, in the crowd picture. The bug in the keys, above, is still there.

### What I tried

- **All 999 numbered streets in the released page,** one after another in one Chromium tab, on a stepped clock and with the street not painted. I rode each to its end and watched "Show me how". She pleased everyone and dropped nothing every time, my own score was unchanged, and all 999 were saved. No plan took over 0.1 s, and the script's heap stayed under 40 MB.
- **The browser around the game:** a reset of its graphics, dark mode, forced colors, Caps Lock, the number pad, and seven windows from 320 by 568 to 2560 by 1000. Also a drag that leaves the street or is cut into by the help or a right click, presses outside a dialog, and a number left typed while the menu's parade starts over.
- **Damaged saves.** One that's cut short, or has a score that isn't a whole number, shows no best scores at all and gives no notice. The next ending starts a new save, and the old text is kept under another key. I found no way for the game to write such a save.
- **The captions and the camera:** the advice while a favor is already in the air, where the pin starts, and whether the pin and the people named are in view for all 22,248 shown throws, at five sizes.

### Bugs

1. **After the browser's graphics are reset, the crowd picture goes blank, and "Save the picture" saves an empty file.**
   - Input: ride Thimble Lane to its ending in a Chromium that draws canvases on the GPU. Restart its GPU process, as a driver's reset does, and press "Save the picture". I ran it headless with `--enable-gpu --use-angle=swiftshader --enable-unsafe-swiftshader --enable-gpu-rasterization --ignore-gpu-blocklist`, and sent the DevTools command `Browser.crashGpuProcess`.
   - Right answer: the picture is shown and saved, since the browser gives the canvas back and the ride is still known. SPEC.md says that the route ends with a crowd picture, and README.md that "the saved file is that picture". The street does come back from the same reset.
   - What it did: the frame stayed empty, and "Thimble Lane.png" was 1800 by 1302 wholly transparent pixels, with no warning. Waiting and resizing didn't help. The enlarged picture was drawn properly, but the file saved after that was still empty. Going to "Show me how" and back restores it, but a player who rides on has lost the picture.

### For the owner to decide

1. **The caption says to dart one to a child whose dart is already on its way.** On Thimble Lane, 14 seconds in, lob a decoy at the spot 2 m before Lofty Sam's place. At 14.75 seconds, dart one 0.6 m past Wren's feet. At 15, pause and aim there again. The caption still says "Now dart one just past Wren's feet!", though Wren catches the first dart without it, so obeying spends a favor for no point. On the first 104 streets, it said so 0.15 seconds after 364 of the seamstress's 376 darts to a child. The hardest streets have only one favor to spare.
2. **On an upright phone, "Pause and aim" can put the pin out of sight.** At 360 by 640, start Thimble Lane and tap it within half a second. The caption says "Drag the blue pin", and there's no pin on the screen. With nobody yet pleased, that's so at 5 to 9% of the moments on each named street. A press on the street brings the pin back.
