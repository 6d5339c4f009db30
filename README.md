# The Shimmering Curtain

This is a world to watch and play with in a browser. Eight thousand giant honeybees hang two deep over their comb, high above a rainforest where a day lasts five minutes. When you bring a hornet close, a few watchful bees flip, their neighbors copy them, and rings and spirals run over the nest. Tired bees trade places with rested ones beneath, who feed on the honey that foragers bring home.

## Run it

It's written in Stet, and needs a browser that has WebGPU. Run `stet run` in this folder, and open http://127.0.0.1:8080.

Move the pointer to fly the hornet, and hold it down to dive. The arrow keys and Space do the same, and on a touch screen you tap to send it and hold to dive. Scroll or pinch to see single bees. The **Energy** view colors them by fatigue, and **Beneath** shows the comb. **Pause** (P) stops the world, and **Revive** (R) refills the bees.

## Play a first hunt

1. Press **Hunt**. You have to steal six loads of nectar before the hornet's strength runs out.
2. Hover at the nest's left edge, so that the bees there tire and turn gray.
3. Follow a forager who's dancing there with a pink bead. Dive at her between waves, until the ring round her fills.

A player in the tests hunts in just that way. This command runs it without a browser.

```sh
stet eval site/src/hunt.stet <<'END'
tally = play_out(world => chase(world, vec2(-33, 26))).0.tally
(tally.outcome(), tally.tenths())
END
```

It prints `(tally.outcome(), tally.tenths()) => (some(won), 427)`, which is a win in 42.7 seconds.

## The rules

A **proved** rule holds for every input, in any call that returns. The proofs don't rule out a panic, and `stet check -v` lists what's checked at run time. They cover the colony, the world, a hunt and the controls. The page that joins those is **only tested**: which presses reach the controls, that it does as they ask, and all that it draws or writes.

A *gap* is the space from one bee to the next, and the nest is about 86 gaps wide. Seconds are the world's, which stops during a pause and while the tab is hidden.

### The brief's three

These are proved wherever the hornet goes, and through reviving too.

1. **A flip has a cause.** A bee flips only if a neighbor flipped in the last tenth of a second, or if she's watchful and has the hornet in sight. She never flips beneath the surface, or during her recovery pause of at least half a second. A new colony has no flip to copy.
2. **Trading keeps every bee.** Each is always in exactly one place. A trade swaps the two bees at one place, moves no other, and leaves the stronger on the surface.
3. **Every flip spends energy that came from the honey.** All the honey that the comb has been given is still there, is in a bee, or was spent on flips. Neither honey nor energy goes below zero.

### The curtain

An alarm fades as it's passed on, and a flip costs more the more plainly a bee sees the hornet, so a patch tires before the rest. Spirals aren't scripted, but form where a hurried wave breaks on bees who are slower to recover.

Proved:
- A bee is only willing to flip at an alarm of more than two thirds of her fatigue, and whatever moves her would have moved her when she was fresher.
- A surface bee who has a fifth of her energy, and has been still for three seconds, always copies a neighbor's flip that reaches her with such an alarm. If she's watchful, she always flips at a hornet within 8 gaps that's as menacing as a hovering one.
- No bee flips more than 17 seconds after any of them last had the hornet in sight.
- When a trade is offered, a bee with under 30% of her energy always goes in for one with 90% or more. A hungry bee beneath eats in every tick of the colony's clock, while there's honey.
- The colony keeps the world's time, and is never told of a hornet in the wrong place. It's always told of one over the nest, as no less menacing than when it hovers.

Only tested:
- The world takes 60 steps a second. Some bees are watchful, a bee's neighbors are within 1.85 gaps, and she sees a hornet under 17 gaps away. The colony is told of any that a bee could see, to a hundredth of a gap.
- Waves spread as rings, and a close attack often leaves a spiral. Feinting leaves a tired patch, which heals as trades are offered all over the nest.

### Foragers and robbery

Foragers aren't among the curtain's 8,006 bees, and one who's robbed flies off unhurt.

Proved:
- The comb gains just the loads of foragers who finish their dance, or as much as fits. One who's robbed has to visit the flowers before she dances again.
- The hornet robs only when it's over 70% into a dive, and all but over its fright from the last wave. It robs only a dancer under 5 gaps away, and never passes over one who's more than two gaps nearer.

Only tested:
- Foragers do come home, and are robbed on a tired patch but not on a fresh curtain. The hornet keeps hold of one who's right under it, and drinks each load before it takes another.
- Ten minutes of the hornet's own raids don't starve the colony. A viewer who never lets up can, and sooner with Revive.

### Steering and diving

A mouse dives with its main button, and not while another is already down.

Proved:
- A hornet that the viewer steers never begins a dive unasked. The controls ask for one just while they count the pointer or Space as held, and never leave the hornet to itself then.
- Letting go of one of those doesn't end the other's dive. Both dives end when the picture loses the focus.
- No dive begins from moving or lifting a pointer, from any mouse button but the main one, or from a key with Ctrl, Alt or Meta.

Only tested:
- The hornet goes where it's sent, and pulls out of a dive within a twentieth of a second. A lifted finger leaves it hovering.
- Outside a hunt, it raids by itself when the mouse leaves the picture, during a pinch, or after hovering for 15 seconds.
- A mouse's dive ends when the main button comes up, even under a menu or with another button down.
- No button begins a dive. One that Space holds lasts through a click or a tap on any button but Guide and Hunt, even a disabled one. Leaving the window, opening the Guide, and starting or leaving a hunt all end it.
- The keys still work after a click on a button. Space presses a button that Tab has reached, until an arrow key goes back to the nest.
- While the Guide is open the keys are its own, and only a press that begins after it opened closes it.

### Pausing and reviving

Proved:
- P is the only shortcut for Pause and Play, and R for Revive. Each works with Shift, but not when it repeats or has Ctrl, Alt or Meta. Neither changes where the hornet was sent or what's held for a dive, and asking to revive leaves the zoom and the pause alone.
- During a pause the world takes no step, and no time is saved up or counted toward a hunt or a hornet's hovering.
- Reviving only feeds. No bee loses energy, flips, moves or forgets her last flip, and the honey falls by just what the bees gain. Nothing outside the colony changes.
- Reviving fills every bee unless it empties the comb, and those beneath get nothing until the surface is full.
- The controls pass on a request to revive, but never during a hunt or behind its card.

Only tested:
- A pause changes nothing but when things happen, and its figures are those of the moment shown. The views, the zoom and the Guide still work, and the steering is still heard. Only Play or P ends it.
- Revive and Hunt alone change a paused world, and they show at once.
- If the viewer has asked for reduced motion as the page opens, it opens paused and warns that the waves flash. After Play they flash as for anyone.
- Revive does nothing but that feeding, which goes from the top of each layer down. After a 20-second dive it costs about 15 points of Honey, and the patch gets its color back and repels the hornet again. A hunt and its card have no Revive button.

### Hunting

Proved:
- Strength starts at 100 and stays from 0 to 100. Flying costs 1 a second, a held dive 5 more, and a knock from a wave 2, or what's left. A stolen load then gives 25, or what fits, and nothing else changes the strength. The hunt counts just the loads that are stolen in the world.
- A hunt ends once, won at the sixth load, and otherwise lost at 0 strength, so a load that's stolen at that very moment counts first. After that its figures never change, its steps rob nobody, and the hornet is sent away with no dive.
- In a hunt the hornet never raids by itself, and a Space that repeats never begins a dive.
- Zooming never moves the place where the hornet was sent or ends a dive. Space, waiting and losing the focus don't move that place either. Once fingers count as a pinch none of them sends the hornet, and a mouse that leaves takes back only its own pointing since the last step.
- The gauge rounds the strength up. Each cost on the card is within a point of the exact one, and after a loss with no load they come to 100. The advice is chosen for the greatest as shown, and the earliest on a tie.
- Only a faster win replaces the best time, and a faster one always does.

Only tested:
- Hunt always starts on the same new colony, with the whole nest shown, no dive held, and the hornet out of the bees' sight at the nest's lower right, which every window shows. It keeps the view and any pause. Give up goes back to watching that colony, with no result.
- The same steering at the same moments gives the same result, whatever came before and however it was paused. Diving between waves can win, and a held dive loses.
- The hornet hovers at the place in the world where it was last sent, through a resize or a change of view. During a pause neither finger of a pinch sends it, even if one is on a button, and nor does a mouse that leaves the picture before Play. While the hunt is playing, a pinch's first finger does send it, if the world steps before the second lands.
- One wave is one knock, and a wave within about a quarter of a second of the last costs nothing. Opening the Guide pauses a hunt until Play.
- The gauge shows the strength, the loads and the time, and warns below 25. Knocks and loads show briefly beside the hornet, and only a hunt has the ring round a held forager.
- The card gives the result, the time, the loads, the three costs and, after a loss, advice. The colony goes on behind it with no robbery, and P still pauses it. Escape is Just watch.
- The card's buttons ignore what's still held from the hunt, and a click or a tap that begins in the card's first second by the clock. Keys work at once.
- The browser remembers the best time to a tenth of a second, and a first win is a new best. Hunts work even if it can't be saved or read.

### The picture and the page

Only tested:
- The picture shows the bees, waves, trades, hornet, foragers, honey, tree and sky. The Energy view has a key, and leaves foragers their own colors. The zoom buttons close in on where the hornet was sent.
- No forager appears or vanishes abruptly, since she and her bead fade at the flowers over more than half a second. The window's shape doesn't change when a load comes home.
- No pinch magnifies the page. On the nest it zooms the nest, and elsewhere it does nothing. The wheel with Ctrl counts as a pinch, since that's how a trackpad sends one, but the browser's menu and keys still zoom. A drag scrolls the Guide.
- The panel, the gauge, the buttons, the card and the Guide fit screens from 320 pixels wide. The buttons and the key at the top are level, except that under 561 pixels Revive and Hunt have their own row. With the whole nest shown, no word, button or gauge covers a bee of the curtain at 960 by 600, 1280 by 760 or 390 by 780.
- The words of the panel, the gauge, Revive and Hunt have a contrast of at least 4.5 to 1, even over a wave.

## Known limits

- Revive falls short when the honey does, and does nothing with an empty comb.
- A mouse takes the hornet along on its way to Revive, so use R to stay on a patch. A second finger can't press Revive while the first holds a dive.
- A double click on Hunt starts a hunt and gives it up, which replaces the colony.
- In a small window, the panel can cover the nest's foot and most of a hunt's waiting hornet.
- On an upright tablet or in a narrow window, the panel's buttons can move when Pause is pressed or the news changes.
- The news can call a patch too tired to flip while some of it is still flipping.
- The layout is made for the browser's usual font size. With a larger one, the gauge and the Energy key can overflow or overlap.
- Under forced colors, as in Windows' high contrast, the Energy key has no scale.

## Check it

```sh
stet prove                # proves the rules, in under a minute
stet test --scripts       # runs the tests and the scripts in test/, in about half an hour
python3 slow/contrast.py  # measures contrast in every layout, and is run by hand
```

The page's tests need Chromium, which is found on the PATH or by `CHROME_PATH`. They emulate fingers and a second mouse button, and draw on a software GPU, so the frame rate on a real one hasn't been measured.

The scripts also need Python 3, with no packages, and start from this folder. test/contrast.py calls `stet eval` to take two screenshots. test/pinch.py pinches every part of the built site, which `stet test --scripts` names in `SITE`. It does so through test/chromium.py, which serves the site on 127.0.0.1, and **turns off Chromium's sandbox when it's run as root.**

## The code

It's all in site/src. There are no images, since every shape is cut out by a shader.

| Part | Files |
|-|-|
| The colony, in whole numbers | colony, layer, bee, sighting, layout |
| The rest of the world | world, which steps it all, and nest, comb, hornet, instinct, forager |
| A hunt | hunt, which steps one, and tally, mark, best |
| The picture | picture, which draws it all, and curtain, traffic, figure, hornet_figure, mote, wax, tree, forest, daylight, lens, scene, paint |
| Each frame | screen, simulation, hunting, report |
| The input | input, controls, helm, course, playback, presses |
| The page's parts | app, which lays them out, and panel, gauge, card, guide |
| The page tests' helpers | viewing, reading, playing |

The page uses Stet's look, dialog, icons, storage, tooltips and gestures, and the rules and buttons of extra/zoomable. It leaves the `Zoomable` view, because a drag steers the hornet and the GPU redraws each zoom sharply. It leaves widgets/shortcuts because the steering keys are held and not just pressed, widgets/tabs because the three views are one canvas, and widgets/toasts because a hunt's marks follow the hornet and keep the world's time.
