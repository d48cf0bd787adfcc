# Reviews

## 2027-01-09, of commit 59492b9

One bug, in the keys. I found no lost score, wrong count or panic.

### What I tried

- **The rules:** about 24,000 random throws over all 1,003 streets. Every favor came down, the news matched the score, and everyone got back to their place. Each landing was compared with where people's feet were at that exact moment. Every shown ride earned gold, and on every street each person came into view while in range, at five sizes.
- **The built page in Chromium,** with a mouse, keys and touch, from 360 by 640 to 1366 by 650: double clicks and double taps, keys after the focus is lost, odd text in the number field, two tabs, a worse ride after a better one, and storage that's full or blocked. "Show me how" took under 0.1 s to plan on the nine large streets that I timed.
- **The claims:** I planted seven slips in a copy, and every claim was still proved. README.md now says that those parts are only tested.

### Bugs

1. **After riding on with Escape, Space doesn't go back to pausing.**
   - Input: start Thimble Lane and press Space. Press Shift+Tab twice, to reach "Lob". Press Escape to ride on, and then Space.
   - Right answer: the ride pauses. README.md and the help both say that Space "goes back to pausing and throwing once you click or tap any button, press on the street or ride on", and both give Escape as the key for riding on.
   - What it did: Space pressed "Lob", every time, and the float rolled on past the crowd. If the button that was tabbed to is "All streets" and nothing has been thrown, that Space leaves for the menu.

### For the owner to decide

1. **On a phone that's on its side, the ending opens scrolled past the crowd picture.** Ride Thimble Lane to its end at 740 by 360 or 800 by 360, and only the bottom 42 of the picture's 352 pixels show, with nobody in them. At 667 by 375 it's 50. The player has to think of scrolling up.
2. **The warning about a top hat also shows for a throw that would reach the child.** On Thimble Lane, 17 seconds in, set a dart at Wren's feet. The caption says "Lofty Sam will grab what's meant for Wren. Lob a decoy a few steps to one side first." Throw it, and Wren catches it. On the named streets, 75 of 411 such warnings were wrong, for throws at a child's feet with nothing else in the air. Heeding one can cost a spare favor.
3. **The 0.75 m for a scoop can be off by about 2 cm for someone who is moving.** Feet are taken at the tick after the landing, as README.md says, while the ticket says "at that moment". On Thimble Lane, 14 seconds in, dart one at the spot 1.4 m to the left of Lofty Sam's place and 1.1 m toward the viewer. Sam is 0.768 m from it as it lands, and scoops it up. Of 11,985 random landings, 6 were scooped from beyond 0.75 m, and 6 were dropped within it.
4. **In a window just too large for the caption's strip, the caption still hides people.** At 720 by 510, pause Bobbin Bend at 26.5 seconds. It covers Yuki, and most of Lumi's name.
