# Reviews

## 2027-01-09, at a313c57

Two bugs, both in steering a hunt. I found no break of SPEC.md's rules, no panic and no lost best time. The page was tried in Chromium with a software GPU, and the long runs on the world alone.

### Bugs

**1. In a paused hunt, zooming out or turning the phone changes where the hornet was sent.**
- Input: on a touch screen of 960 by 600, tap Hunt, and after a second Zoom in twice and Pause. Tap the middle of the window, which shows the air just off the nest's lower right. Tap Show all, then Play, and wait 5 seconds.
- Right: the hornet goes to the place that was tapped, about (33, 46), and has 94 strength. It does so if Show all comes after Play. README.md says "In a hunt, zooming and resizing don't move the hornet", and "A pause changes nothing but when things happen."
- Seen: it flies to the middle of the nest, about (0, 27), is knocked six times, and has 82.
- Resizing does the same. At 780 by 390, pause a hunt after a second, tap the empty air at pixel (80, 170), turn the phone to 390 by 780, and play for 5 seconds. The hornet is among the waves, with 82 strength. Turned just after Play, it's out of the bees' sight, with 92.

**2. In a hunt, pressing a view or zoom button ends a dive that Space is still holding.**
- Input: press Hunt, and hold Space. After 2 seconds click Energy or Zoom in, and go on holding Space, with its repeats, for 5 more.
- Right: the dive goes on, and Strength is 58, as it is after a click on Pause and Play. README.md said, as proved, "The pointer never lets go of Space", and the views and zooming are meant to be usable in a pause that "changes nothing but when things happen".
- Seen: the dive ends at the click, and doesn't come back while Space stays down. Strength is 83. It's the same with a tap on Energy, and with Pause, then Curtain, Energy or Zoom in, then Play.

### For the owner to decide

- **Revive can fall short, or do nothing.** README.md says so, but TICKET.md asks for a lively curtain without waiting or reloading. With a 20-second dive at (-33, 26) before each press, the 12th empties the comb, and the 13th leaves Tired at 57. After five minutes of diving all over the nest, the very first press leaves Tired at 493. After six, it stays at 2,272, and with the hornet left to its raids Honey is still under 10% six minutes later. Should Revive always fill the bees? SPEC.md's sentence about honey would have to change.
- **Case 3 of TICKET.md passes only with a mouse that jumps.** A real one crosses the picture on its way to Revive, and takes the hornet along. Two seconds after the click it's diving at the branch by the button, clear of the waves and some 70 gaps from the patch. R leaves it on the patch. Is that enough?
- **A second finger can't press Revive.** Hold a dive with one finger for 20 seconds, and tap Revive with another. Tired stays at 462. Should it work, as it does while Space is held?
- **A double click on Hunt starts a hunt and gives it up.** The colony that was being watched is replaced, and there's no hunt. Should the second click be ignored?
- **The panel can hide more than the tail of a hunt's waiting hornet.** At 900 by 460, at 320 by 480, and paused at 1024 by 500, little but its head shows. You've kept the starting place, when it was said to hide only the tail. Does that stand?

### Tried, with nothing found

- Ninety minutes of the hornet's own raids. Honey was at 83% or more at each look, three minutes apart.
- 279 swoops at dancers by the rim and under the branch of a fresh curtain. None robbed.
- 39 window sizes from 320 by 480 to 1920 by 480, watching and hunting, playing and paused. No word or button left the window or overlapped another. Windows of 9000 by 60 and 1 by 1 gave no error.
- The best time with full storage, and with another tab's faster time, heard and unheard, and its removal.
- Losing the GPU in a hunt, in a dive and behind the card. Hiding the tab in a hunt, Space on a zoom button that has become disabled, and 150 random steps.
