# The Shimmering Curtain

Eight thousand giant honeybees hang two deep over their comb, high above a rainforest. Bring a hornet close, and a few watchful bees flip. Their neighbors copy them, and rings and spirals run over the nest. Tired bees trade places with rested ones beneath, who have been feeding on the honey that foragers bring home. A day lasts five minutes.

- **Move the pointer** to fly the hornet, and **hold it down** to dive. The arrow keys and Space do the same, except while the Guide is open. If you tab to a button, Space presses it, and an arrow key goes back to the nest. On a touch screen, tap to send the hornet, and hold to dive.
- **Dive for a moment and back away.** Hurried waves break, and often curl into spirals.
- **Keep diving at one edge** until both layers are spent and the patch goes gray. Then dive at a forager who's dancing there, and take her pink bead of nectar.
- **Scroll or pinch** to see single bees. The zoom buttons close in on where the keys or a tap have sent the hornet. The **Energy** view colors the bees by fatigue, with a key in the top corner, and **Beneath** shows the comb and the bees who are feeding.
- **Let go,** and the hornet raids by itself.
- **Revive,** or press **R**, to give the bees their energy back at once, out of the comb's honey.
- **Hunt,** and try to steal six loads before the hornet's strength runs out. Hover at one edge to tire it, and dive only between waves.
- **Pause,** or press **P**, to stop the world and study a frozen wave. Zooming, the views and the Guide still work. If you've asked for reduced motion, the page opens paused, and says that the waves flash.

It's written in Stet, and needs a browser that has WebGPU.

    stet run      # serves it at http://127.0.0.1:8080
    stet prove    # proves the rules
    stet test     # runs the tests, some of them in Chromium. --scripts adds those in test/
    python3 slow/contrast.py    # the full check of contrast, in about a minute

## The rules

Distances are in *gaps*. A gap is the space from one bee to the next, and the nest is about 86 wide. A bee's neighbors are the bees within 1.85 gaps of her, and the hornet is *within her sight* when it's under 17 gaps away. Unless a rule says otherwise, seconds are the world's, which stops during a pause and while the tab is hidden.

The proofs cover the colony, the world, a hunt and the controls. **The page that joins them is only tested:** which clicks, touches and keys reach the controls, that the hornet is steered as the controls ask, and all that's drawn or written on the screen.

These are **proved** of the colony, wherever the hornet goes and whichever trades are offered.

- **A flip has a cause.** A bee flips only if a neighbor flipped in the last tenth of a second, or if she's a watchful bee and the hornet is within her sight. A new colony has no flip to copy.
- **No bee flips during her recovery pause,** which is at least half a second. A bee beneath the surface never flips.
- **The curtain does answer.** A bee on the surface who has at least a fifth of her energy, and has been still for three seconds, always copies a neighbor's flip whose alarm reaches her at more than two thirds of her fatigue. If she's watchful, she always flips at a hornet within 8 gaps that's as menacing as a hovering one.
- **Fatigue holds a bee back.** She's only willing to flip at an alarm of more than two thirds of her fatigue, and whatever moves a tired bee would have moved her when she had more energy.
- **The curtain calms down.** No bee flips more than 17 seconds after the hornet was last within sight of any bee. A hornet that none of them can see doesn't put that off.
- **Trading keeps every bee.** Each is always in exactly one place. A trade swaps the two bees at one place, moves no other, and leaves the stronger on the surface.
- **The exhausted are relieved and fed.** When a trade is offered, a bee with under 30% of her energy always goes in if the one beneath her has at least 90%. A hungry bee beneath the surface eats in every tick, unless the honey runs out.
- **Every flip spends energy that came from the honey.** All the honey that the comb has ever been given is still there, is in a bee, or was spent on flips. Neither the honey nor a bee's energy goes below zero.

These are **proved** of each step of the world, and of the controls.

- **Only a diving hornet robs.** It has to be over 70% of the way into a dive, and all but over its fright from the last wave. It robs only a dancing forager under 5 gaps away, and never passes over one who's more than two gaps nearer.
- **A hornet that the viewer steers never begins a dive unless they ask for one.** That it pulls out of one within a twentieth of a second is only tested.
- **The comb gains just the loads that come home,** or as much of them as fits. A load comes home when a forager finishes her dance. One who's robbed has to go back to the flowers before she dances again.
- **The colony keeps the world's time, and is never told of a hornet in the wrong place.** It's always told of one that's over the nest, and that one is at least as menacing as when it hovers. That it's told of every other hornet that a bee could see, and the rounding of its place to a hundredth of a gap, are only tested.
- **The controls ask for a dive just while they count the pointer or Space as held,** and never leave the hornet to itself then. Moving or lifting a pointer never begins a dive. Nor does any mouse button but the main one, or a key with Ctrl, Alt or Meta. Aiming, and telling a hold from a pinch, are only tested. Outside a hunt, a pinch leaves the hornet to itself until the last finger is up.
- **Lifting the pointer doesn't end a dive that Space holds,** nor the other way round. Either dive ends when the picture loses the keyboard's focus. Which presses leave it the focus is only tested.
- **No time passes during a pause.** The world isn't stepped, no time is saved up for later, and none counts toward a hornet's hovering. That nothing but Revive and Hunt changes the world then is only tested.
- **P is the only shortcut for Pause and Play,** and it doesn't count when it repeats or has Ctrl, Alt or Meta. Switching between them changes neither the aim nor what's held for a dive. That Pause does stop the world, and Play does start it, are only tested.

These are **proved** of reviving. The colony's rules above hold through it too.

- **It only feeds.** No bee loses energy, flips or leaves her place, and each keeps her last flip for her neighbors to copy. The honey falls by just what the bees gain. The hornet, the foragers, the time and the counts of trades and loads don't change. That Revive does nothing to the colony besides this feeding is only tested.
- **Every bee ends up full, unless the comb ends up empty.** The bees beneath get nothing until the surface is full. That a layer is fed from the top down is only tested.
- **R is the only shortcut for Revive,** and it doesn't count when it repeats or has Ctrl, Alt or Meta. Asking to revive changes neither the aim, what's held for a dive, the zoom nor the pause.
- **The controls pass on a request to revive, but never during a hunt or behind its card.** That the page then revives the bees is only tested.

These are **proved** of a hunt.

- **Strength is accounted for.** It's always 100, plus what loads gave, less what flying, diving and waves took, and stays from 0 to 100. It rises only in a step in which a forager is robbed.
- **Each step is charged as the rules say:** 1 a second for flying, 5 more for a held dive, and 2 for a knock, or what's left. A load then gives 25, or what fits. The hunt's loads go up just when the world's stolen ones do. That one wave is one knock is only tested.
- **A hunt ends once,** won at the sixth load, and otherwise lost at 0 strength. After that its figures never change, its steps rob nobody, and the hornet is sent away with no dive, whatever the viewer asks. That the page takes no other steps until the card is left is only tested.
- **The hornet never raids by itself in a hunt,** and a hunt takes no step during a pause.
- **A change of zoom never moves the place where the hornet was sent, or ends a dive that Space holds.** Space, waiting and a loss of the focus don't move that place either. Once fingers count as a pinch, none of them sends the hornet, and a mouse that leaves takes back only its own pointing since the last step. Finding the place under a tap or an arrow and telling a tap from a pinch are only tested. So is that a resize or a change of view leaves the place alone, and that the hornet hovers there.
- **The card's costs are fair.** Each is within a point of the exact one, and after a loss with no load they come to 100. The cost that's chosen for advice is the greatest as shown, and the earliest on a tie. The gauge's number is rounded up.
- **Only a faster win replaces the best time,** and a faster one always does. Working out a hunt's time in tenths of a second, and saving and reading the best, are only tested.

The proofs are about calls that return, and don't rule out a panic. Some sums and indexes are checked at run time instead, and `stet check -v` lists them.

These are **only tested.**

- The sizes of a bee's sight and of her neighborhood, that some bees are watchful, and that the page steps the world 60 times a second.
- Waves spread as rings, and a close attack often leaves a spiral, which is a wave that keeps turning about its loose end.
- Trades are offered all over the nest. Feinting leaves a tired patch, which heals.
- The hornet does dive and rob, and foragers do come home.
- No forager appears or vanishes abruptly, whatever the window's shape. Where a window shows the flowers, she and her bead fade in or out there, over more than half a second. The window's shape doesn't change when a load comes home.
- A wave drives the hornet off, so foragers are robbed on a tired patch and not on a fresh curtain. It keeps hold of a forager who's right under it, and drinks one load before it takes another.
- Ten minutes of the hornet's own raids don't starve the colony. A viewer who never lets up can, and sooner with Revive.
- The keys still work after a button has been clicked, and after the Guide has closed.
- A dive that Space holds goes on through a click or a tap on any button but Guide and Hunt, even one that's disabled, in a hunt or outside one, paused or not. Leaving the window, opening the Guide, and starting or leaving a hunt all end it.
- A Space, a mouse or a finger that's still down from a dive doesn't close the Guide. Only a press that begins after it opened does.
- A dive ends when the main button comes up, even with another still down or a menu open. The tests send the events that Chromium does then, since they can't hold two buttons.
- The rest of the rules for pausing, below. A page that's paused and played among other keys is compared with a world that never was.
- The rest of the rules for reviving, below. A revived patch gets its color back, and knocks the hornet back again.
- The rest of the rules for hunting, below. The same steering gives the same result on a new page, and on one that's been used and is paused along the way. A chase that dives between waves can win, and one that holds its dive loses.
- No pinch magnifies the page, and a drag scrolls the Guide. test/pinch.py tries every part of the page in a plain Chromium, with emulated fingers and an emulated trackpad.
- The panel, the gauge, the buttons at the top, the card and the Guide fit screens from 320 pixels wide. Revive, Hunt, the zoom buttons and the key are level, except under 561 pixels wide, where Revive and Hunt have a row of their own. With the whole nest shown, no word, button or gauge covers a bee of the curtain at 960 by 600, 1280 by 760 or 390 by 780. On a smaller screen the panel can cover the nest's foot.
- The words of the panel, the gauge and the Revive and Hunt buttons have a contrast of at least 4.5 to 1, even over a wave. test/contrast.py measures that in two screenshots, one watching and one hunting, and always runs with the scripts. slow/contrast.py is the full check, with each layout of the panel, and is run by hand.
- The picture shows the bees, waves, tired patch, trades, hornet, foragers, honey, tree and sky, and the panel and controls work. The tests run in Chromium and draw on a software GPU, so the frame rate on a real one hasn't been measured.

## Pausing

- Nothing in the world moves during a pause, and the panel's figures are those of the moment shown. Only Revive and Hunt change it, and only Play or P starts it again.
- A pause changes nothing but when things happen. Play makes up no lost time, and paused time doesn't count toward the 15 seconds for which a hornet hovers.
- The pointer and the keys are still heard, so after Play the hornet goes where they now send it, or in a hunt where they last sent it, and dives only if one is still held. Pressing Pause or Play never begins a dive.
- P does nothing with Ctrl, Alt or Meta, or while the Guide is open. Holding it counts as one press.
- A viewer who has asked for reduced motion sees no wave until they choose to play.

## Reviving

- **Revive,** or R, fills every bee with energy at once, on the surface and beneath it. It never lowers a bee's energy, and never itself makes one flip.
- **The comb pays for it,** since every flip has to spend energy that came from the honey. After a 20-second dive, Honey falls by about 15 points.
- **If the honey runs short, the bees get only what there is.** The surface is fed before the bees beneath it, and each layer from the top down, as in any famine. With an empty comb, Revive does nothing.
- Every bee stays in her place, and a wave that's under way runs on. Trades, Loads home, Stolen, the hornet, the foragers, the time of day, the view and the zoom are left alone.
- Pressing it never begins a dive, or ends one that Space is holding.
- During a pause, the picture and the figures change at once, and the page stays paused.
- During a hunt, and while its card is up, there's no such button, and R does nothing.
- R works with Shift, but does nothing with Ctrl, Alt or Meta, or while the Guide is open. Holding it counts as one press.

## Hunting

- **Hunt** starts a hunt on a new colony, always the same one, with the whole nest shown. The hornet hovers beside the nest, out of every bee's sight, with no dive held. A paused page stays paused. **Give up** returns to watching that colony, with no result.
- The hornet starts with 100 strength, which stops at 0 and at 100. Flying costs 1 a second, a held dive 5 a second more, and each knock from a wave 2. A stolen load gives 25, or as much as fits.
- Its strength is always 100, plus what loads gave, less what flying, diving and waves took. Only a stolen load raises it.
- It never raids by itself. Left alone, or during a pinch, it hovers where it was last sent. A pause costs neither strength nor time, and opening the Guide pauses a hunt until Play.
- A tap or an arrow key sends it to a place in the world. During a pause, no zoom, pinch or resize moves or cancels that, and neither finger of a pinch sends it, even if the other is on a button. A mouse that leaves the picture before Play doesn't move it, even if it clicked or Space is held.
- The sixth load wins. At 0 strength the hunt is lost, but a load that's stolen at that very moment counts first. The hornet then flies off, and the colony goes on.
- A hunt ends once. After that its result never changes, and nothing is robbed until the viewer leaves the card.
- The same steering at the same moments gives the same result, whatever came before, and however the hunt was paused.
- The card gives the result, the time, the loads and the three costs, and after a loss, advice about the greatest cost, the earliest on a tie. Escape is Just watch. A pointer or Space that's still held from the hunt presses neither of its buttons.
- Both of the card's buttons ignore a click or a tap that begins in its first second, however late it ends. That second goes by the clock, paused or not, and starts anew with each card. Keys work at once.
- The fastest win is remembered in this browser. A tie doesn't beat it, and hunts work even if it can't be saved or read.
- The gauge shows the strength, rounded up, the loads and the time, and warns below 25. Each knock and load shows briefly beside the hornet, and a ring fills round the forager whom it holds.
- In the Energy view, hunting or not, foragers keep their own colors.

## Choices that the brief left open

- Foragers aren't among the 8,006 bees of the curtain. One who's robbed loses her load, and flies off unhurt.
- An alarm fades as it's passed on, and a bee flips if it outweighs her fatigue. A flip costs more the more plainly she sees the hornet, which is why a patch tires before the rest.
- Spirals aren't scripted. Some bees are slower to recover, and a wave that follows too closely on another breaks on them.
- Outside a hunt, the hornet's own raids take over when the mouse leaves the picture, or when the viewer has left it hovering for 15 seconds. A finger that's lifted leaves it hovering there.
- **A pinch never magnifies the page,** wherever it begins, with fingers or on a trackpad. On the nest it zooms the nest, and elsewhere it doesn't zoom at all. The wheel with Ctrl counts as a pinch, since that's how a trackpad sends one. The browser's own zoom still works from its menu and its keys.
- A dive doesn't begin while another button of the mouse is already down.
- A forager can be robbed only as she dances, and not in the air.
- The layout is made for the browser's usual font size. With a larger one, the gauge and the Energy key can overflow or overlap on a small screen.
- Under forced colors, as in Windows' high contrast, the Energy key has no scale.
- Reduced motion is read once, as the page opens. After Play, the waves flash as they do for anyone.
- Honey that doesn't fit in a full comb is never gathered.
- A hunt's hornet starts at (44, 53), by the nest's lower right, in every window. That's the one corner that's out of the bees' sight and always in view, though the panel or the window's edge can hide its tail.
- A knock is a wave's push. A wave that comes within about a quarter of a second of the last one's passing gives no push, and costs nothing.
- The card's costs are whole numbers, rounded so that their sum is right, and the advice goes by those. Times are compared to the tenth, so two that read the same are a tie. A first win is called a new best.
- While a hunt is playing, the first finger of a pinch does send the hornet, as any touch does, if the world steps before the second lands. A repeat of Space never begins a dive there.
- The ring is drawn only in a hunt. P still pauses while the card is up.

## The code

It's all in site/src. There are no images, since every shape is cut out by a shader.

| Part | Files |
|-|-|
| The colony, in whole numbers | colony, layer, bee, sighting, layout |
| The rest of the world | world, which steps it all, and nest, comb, hornet, instinct, forager |
| A hunt | hunt, which steps one, and tally, mark, best |
| The picture | picture, which draws it all, and curtain, traffic, figure, hornet_figure, mote, wax, tree, forest, daylight, lens, scene, paint |
| The page | app, controls, helm, playback, panel, report, guide, hunting, gauge, card |

The page uses Stet's look, dialog, icons, storage, tooltips and gestures, and the rules and buttons of extra/zoomable. It leaves the `Zoomable` view, because a drag steers the hornet and the GPU redraws each zoom sharply. It leaves widgets/shortcuts, because the steering keys are held and not just pressed, and P and R are each one line beside them with its own proof, and widgets/tabs, because the three views are one canvas and not panels. It leaves widgets/toasts, because a hunt's marks follow the hornet and keep the world's time.
