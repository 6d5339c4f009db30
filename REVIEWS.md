# Reviews

Bugs 1 to 5 have since been fixed, and the owner has answered the questions. README.md says what holds today.

## 2027-01-09, at a313c57

Two bugs, both in steering a hunt. I found no break of SPEC.md's rules, no panic and no lost best time. The page was tried in Chromium with a software GPU, and the long runs on the world alone.

### Bugs

**1. In a paused hunt, zooming out or turning the phone changes where the hornet was sent.**
- Input: on a touch screen of 960 by 600, tap Hunt, and after a second Zoom in twice and Pause. Tap the middle of the window, which shows the air just off the nest's lower right. Tap Show all, then Play, and wait 5 seconds.
- Right: the hornet goes to the place that was tapped, about (33, 46), and has 94 strength. It does so if Show all comes after Play. README.md says "In a hunt, zooming and resizing don't move the hornet", and "A pause changes nothing but when things happen."
- Seen: it flies to the middle of the nest, about (0, 27), is knocked six times, and has 82.
- Resizing does the same. At 780 by 390, pause a hunt after a second, tap the empty air at pixel (80, 170), turn the phone to 390 by 780, and play for 5 seconds. The hornet is among the waves, with 82 strength. Turned just after Play, it's out of the bees' sight, with 92.

**2. In a hunt, pressing a view or zoom button ends a dive that Space is still holding.**
- Input: press Hunt, and hold Space. After 2 seconds click Energy or Zoom in, and go on holding Space, with its repeats, for 5 more.
- Right: the dive goes on, and Strength is 58, as it is after a click on Pause and Play. README.md said, as proved, "The pointer never lets go of Space", and the views and zooming are meant to be usable in a pause that "changes nothing but when things happen".
- Seen: the dive ends at the click, and doesn't come back while Space stays down. Strength is 83. It's the same with a tap on Energy, and with Pause, then Curtain, Energy or Zoom in, then Play.

### For the owner to decide

- **Revive can fall short, or do nothing.** README.md says so, but TICKET.md asks for a lively curtain without waiting or reloading. With a 20-second dive at (-33, 26) before each press, the 12th empties the comb, and the 13th leaves Tired at 57. After five minutes of diving all over the nest, the very first press leaves Tired at 493. After six, it stays at 2,272, and with the hornet left to its raids Honey is still under 10% six minutes later. Should Revive always fill the bees? SPEC.md's sentence about honey would have to change.
- **Case 3 of TICKET.md passes only with a mouse that jumps.** A real one crosses the picture on its way to Revive, and takes the hornet along. Two seconds after the click it's diving at the branch by the button, clear of the waves and some 70 gaps from the patch. R leaves it on the patch. Is that enough?
- **A second finger can't press Revive.** Hold a dive with one finger for 20 seconds, and tap Revive with another. Tired stays at 462. Should it work, as it does while Space is held?
- **A double click on Hunt starts a hunt and gives it up.** The colony that was being watched is replaced, and there's no hunt. Should the second click be ignored?
- **The panel can hide more than the tail of a hunt's waiting hornet.** At 900 by 460, at 320 by 480, and paused at 1024 by 500, little but its head shows. You've kept the starting place, when it was said to hide only the tail. Does that stand?

### Tried, with nothing found

- Ninety minutes of the hornet's own raids. Honey was at 83% or more at each look, three minutes apart.
- 279 swoops at dancers by the rim and under the branch of a fresh curtain. None robbed.
- 39 window sizes from 320 by 480 to 1920 by 480, watching and hunting, playing and paused. No word or button left the window or overlapped another. Windows of 9000 by 60 and 1 by 1 gave no error.
- The best time with full storage, and with another tab's faster time, heard and unheard, and its removal.
- Losing the GPU in a hunt, in a dive and behind the card. Hiding the tab in a hunt, Space on a zoom button that has become disabled, and 150 random steps.

## 2027-01-09, a second look, at 9098dbb

Three more bugs, numbered on from the two above, since the code hasn't changed. Again I found no break of SPEC.md's rules, no panic and no lost best time. This time the built site ran in a plain Chromium, outside the tests, with its own gestures and settings. The GPU was in software, and the touch screens were emulated.

### Bugs

**3. On a phone, pinching the card or the Guide can leave every button out of reach.**
- Input: on a touch screen of 390 by 780, tap Hunt, and hold a dive on the nest until the hunt is lost. Spread two fingers on the middle of the card, so that the browser magnifies it 1.4 times. Tap Just watch.
- Right: the viewer can get the whole page back. README.md says that the panel and the buttons fit screens from 320 pixels wide, and offers Pause to stop the waves. While the Guide is still open, pinching in does undo such a zoom.
- Seen: the page stays magnified, with all ten buttons off the screen, and the world runs on with no way to pause it. Pinching in, dragging, a double tap, turning the phone and reloading all leave it so.
- The Guide does the same. At 1.8 times, dragging scrolls its text but never reaches Back to the nest. Once Escape has closed it, no button is on the screen, and no pinch brings one back.

**4. In a paused hunt, a pinch cancels the tap that sent the hornet.**
- Input: on a touch screen of 390 by 780, tap Hunt, and after a second Pause. Tap the middle of the nest, (0, 25). Pinch a little on the nest to look closer, tap Play, and wait 5 seconds.
- Right: the hornet flies to the nest and is knocked about. Strength is 82 without the pinch, and 80 if the pinch comes just after Play. README.md says that during a pinch "it hovers where it was last sent", and that "A pause changes nothing but when things happen."
- Seen: it goes neither to the tap nor to the pinch's first finger. No wave knocks it, and Strength is 94, which is just the cost of flying. In bug 1 the place is moved, and here it's lost, so try both after a fix.

**5. A Guide that's opened during a dive with Space closes when Space is let go.**
- Input: hold Space, and click Guide, in a hunt or outside one. Let Space go on repeating for a quarter of a second, and let go.
- Right: the Guide stays open, since nobody pressed its button. README.md promises that of the card, and the Guide does stay open if Space doesn't repeat.
- Seen: it closes at once, before it can be read. A hunt is left paused.

### For the owner to decide

- **One tap too many dismisses a hunt's result.** At 390 by 780, Just watch comes up right over (-8, 46), one of the five edges that the hunt's ticket suggests. Tapping there twice a second until the hunt was lost showed the card for under half a second, and it can't be brought back. Only a press that began before the card is ignored. Should its buttons wait a moment?
- **Pause moves when it's pressed, on an upright tablet or in a narrow window.** At 768 by 1024 and at 800 by 600 it drops 17 pixels, half its height. Press it 8 pixels below its top, and a second press on that spot misses Play. At 768 by 1024 the whole row also jumps 18 pixels by itself as the news changes. Should the buttons stay put?
- **The layout holds only at the browser's usual font size.** At 20 pixels and 320 by 568, the gauge runs off the screen and the Energy key overlaps Zoom in. At 24 pixels that's so at 390 by 780 too, and at 780 by 390 and 800 by 600 the key overlaps the gauge. At 960 by 600 and up, nothing overlapped. Should the rules for fitting cover larger text?
- **With forced colors, as in Windows' high contrast, the Energy key has no colors.** It shows Spent and Rested with a blank between them. Should it keep its scale?
- **The news can call a patch "too tired to flip" while it's flipping.** In a minute's dive at (0, 25), that line was up at 61 half-second looks. At 12 of them, over ten bees within 5 gaps had flipped in the last second, and three times a knock followed at once. Is that near enough?

### Tried, with nothing found

- Winning, tying and reloading, with storage allowed and with the browser blocking it.
- Leaving a hunt for another page and going back, and crashing the GPU's process during one. It carried on both times.
- Fifty hunts begun and given up, with the Guide opened between them. Memory stayed at about 6 MB.
- Right and middle clicks on buttons, clicks beside the card and the Guide, the order of Tab, and scrolling the Guide by keys. Lifting one finger of a pinch and putting it back.
- Pixel ratios from 0.5 to 2, windows up to 5120 wide, and figures as long as eight hours would make them, typed into the panel.
- On the world alone, a straight dive at each of a fresh curtain's first 184 dancers, wherever she danced. None was robbed. A colony that's been starved does recover under the hornet's own raids, but slowly: Honey was 23% after half an hour.
