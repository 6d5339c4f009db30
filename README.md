# The Shimmering Curtain

Eight thousand giant honeybees hang two deep over their comb, high above a rainforest. Bring a hornet close, and a few watchful bees flip. Their neighbors copy them, and rings and spirals run over the nest. Tired bees trade places with rested ones beneath, who have been feeding on the honey that foragers bring home. A day lasts five minutes.

- **Move the pointer** to fly the hornet, and **hold it down** to dive. The arrow keys and Space do the same, except while the Guide is open. If you tab to a button, Space presses it, and an arrow key goes back to the nest.
- **Dive for a moment and back away.** Hurried waves break, and often curl into spirals.
- **Keep diving at one edge** until both layers are spent and the patch goes gray. Then dive at a forager who's dancing there, and take her pink bead of nectar.
- **Scroll or pinch** to see single bees. The **Energy** view colors them by fatigue, and **Beneath** shows the comb and the bees who are feeding.
- **Let go,** and the hornet raids by itself.

It's written in Stet, and needs a browser that has WebGPU.

    stet run      # serves it at http://127.0.0.1:8080
    stet prove    # proves the rules
    stet test     # runs the tests, some of them in Chromium

## The rules

These are **proved** of the colony, wherever the hornet goes and whichever trades are offered.

- **A flip has a cause.** A bee flips only if a neighbor flipped in the last tenth of a second, or if she's a watchful bee and the hornet is within her sight.
- **No bee flips during her recovery pause,** which is at least half a second. A bee beneath the surface never flips.
- **The curtain does answer.** A bee on the surface who has all her energy, and has been still for three seconds, always copies a neighbor's flip unless its alarm has all but faded. If she's watchful, she always flips at a hornet that's right over her.
- **It also calms down.** No bee flips more than 17 seconds after the hornet was last within sight of any bee. A bee sees it from under 17 gaps away, where a gap is the space from one bee to the next, and the nest is about 86 wide.
- **Trading keeps every bee.** Each is always in exactly one place. A trade swaps the two bees at one place, moves no other, and leaves the stronger on the surface.
- **Every flip spends energy that came from the honey.** All the honey that the comb has ever been given is still there, is in a bee, or was spent on flips. Neither the honey nor a bee's energy goes below zero.

These are **only tested.**

- The colony is told where the hornet really is, and is given just the loads that foragers deliver.
- Waves spread as rings, and a close attack often leaves waves that keep turning. Their spiral shape was judged by eye.
- A tired bee ignores a faint alarm. Feinting leaves a tired patch, which heals.
- A wave drives the hornet off, so foragers are robbed on a tired patch and not on a fresh curtain.
- Ten minutes of the hornet's own raids don't starve the colony. A viewer who never lets up can.
- The picture shows the bees, waves, tired patch, trades, hornet, foragers, honey, tree and sky, and the panel and controls work. The tests draw on a software GPU, so the frame rate on a real one hasn't been measured.

## Choices that the brief left open

- Foragers aren't among the 8,006 bees of the curtain. One who's robbed loses her load, and flies off unhurt.
- An alarm fades as it's passed on, and a bee flips if it outweighs her fatigue. A flip costs more the more plainly she sees the hornet, which is why a patch tires before the rest.
- Spirals aren't scripted. Some bees are slower to recover, and a wave that follows too closely on another breaks on them.
- Honey that doesn't fit in a full comb is never gathered.

## The code

It's all in site/src. There are no images, since every shape is cut out by a shader.

| Part | Files |
|-|-|
| The proved rules, in whole numbers | colony, layer, bee, sighting, layout |
| The rest of the world | world, which steps it all, and nest, comb, hornet, instinct, forager |
| The picture | picture, which draws it all, and curtain, traffic, figure, hornet_figure, mote, wax, tree, forest, daylight, lens, scene, paint |
| The page | app, controls, panel, report, guide |

The page uses Stet's look, dialog, tooltips and gestures, and the rules and buttons of extra/zoomable. It leaves the `Zoomable` view, because a drag steers the hornet and the GPU redraws each zoom sharply. It leaves widgets/shortcuts, because its keys are held and not just pressed, and widgets/tabs, because the three views are one canvas and not panels.
