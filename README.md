# Three Rings, Many Gardens

Three giant hoops stand in a garden, linked as a trio although no two are linked alone. Each view through them is the same spot in another world, and where openings overlap you see somewhere else again. There are sixteen worlds. Visit them all and come home. A perfect round takes sixteen crossings. Each garden also owns a keepsake, and all sixteen are in the wrong gardens. Take them back.

It's a web page that draws on a 2D canvas, written in Stet. Stet's pages are experimental, and this one has only been tried in Chromium.

    stet run --watch    # serves it, and prints the address
    stet test           # needs Node 22.15 or later, and Chromium
    stet test --scripts # also restarts Chromium's graphics, and needs Python 3.10 or later
    stet prove
    stet release        # writes the site to site/dist

## How to play

- **Click or tap a view** to glide down that line of sight, or open ground to stroll there. Esc stops.
- **Drag** to circle the hoops, and scroll or pinch to go nearer.
- **W A S D** walk, **Q E** turn, and **R F** look up and down. The arrow keys walk and turn too.
- With the focus on the picture, **Enter** or **Space** does what a click at its middle does, once for each press: it glides, strolls, swaps or is refused. The keyboard's label names that line, and also shows when Tab brings the focus to the picture. Only while W or the up arrow is held does it name the level line that's being walked.
- Each hoop has a **low** opening and a **high** one. The six buttons go through one at a time, so the whole game can be played without the picture.
- The **notebook** keeps a map, and a card for each world that you've found, with a shortest route from home by passages that you've walked. **Go** takes you to one by the shortest way on your map, which from Home is the route on its card. **Retrace my steps** makes your crossings in reverse.
- If your saved notebook can't be read, you get a new one, and the page says so until you dismiss that, make a crossing or swap a keepsake. The old text is kept in the browser, where the first crossing or swap moves it to `notebook.unread`.

### The keepsakes

- In the first muddle, each keepsake lies in the garden before its own in this list, and the kettle lies in the last: Home (kettle), Snowfall (sled), The Reef (anchor), Embers (bellows), Overgrown (shears), Lantern Night (drum), Crystal (prism), The Moon (telescope), Leaf Fall (rake), Blossom (kite), Sunflowers (hat), The Flood (boat), The Dunes (hourglass), The Sketch (pencil), Toadstools (basket), Cloudtop (harp).
- Every world has a **pedestal** on the same spot. An opening shows that world's pedestal, with what lies on it now.
- You carry one keepsake at most. The **swap button**, or a click on your own world's pedestal, exchanges it with what lies here, but not during a glide or a route. A keepsake on its own pedestal is returned, and stays there. Crossings bring along what you hold, and never swap.
- The keepsakes have their own **count**: every crossing from the first taking to the last return, less any that you take back. The **perfect count** is the sum of each keepsake's fewest crossings to its garden, as the muddle began. Your **best** is the fewest crossings over perfect of any finished muddle.
- While you hold a keepsake, a **hint** is a shortest way to its garden by any openings, or the swap once you're there. With empty hands it leads to the nearest garden that you haven't visited, and after those to the nearest stray keepsake.
- Once you've finished a muddle, **Muddle them again** draws a new one, which is one chain through all sixteen gardens. It resets only the keepsakes and their count. **Start again** brings back the first muddle, and keeps your best.
- The notebook has a **drawing** of the keepsake that lies here, and of the one that you hold, beside the words that name it. A returned one has its sunburst. An empty pedestal and empty hands have none.
- All of that is saved with the notebook. One from before there were keepsakes opens with the first muddle, and one with a keepsake missing or doubled can't be read.

### Taking back a crossing

- **Take it back** takes back your latest crossing, however you made it. You're at once in the garden that you made it from, standing where a reload would put you, and the whole notebook is as it was just before that crossing, keepsakes included. It's saved, and it isn't itself a crossing.
- The crossing comes off the round's count, and off the keepsakes' count if it was counted there.
- Each press takes back one more, up to three in a row. The button is off during a glide or a route, and doesn't reach back past a reload, Start again, a new muddle or a change in another tab.
- A garden or a passage that the crossing found is forgotten with it, and a round that it finished is unfinished again. Otherwise a round could take fewer than sixteen crossings.
- Any swap ends what can be taken back, whether you take a keepsake, put one down or exchange two. Later crossings can be taken back, as far as that swap. A swap that's refused ends nothing.

## The rules that it keeps

The hoops are three ellipses in planes at right angles. The worlds are the sixteen elements of the Pauli group: the low openings multiply by X, Y and Z, and the high ones by −X, −Y and −Z.

The proofs are about the game's rules. These gaps are shared by all of them, and are only tested:

- **The measuring:** which hoops' planes a line goes through, in what order, and whether inside each rim.
- **The page:** all that it paints, says and saves, that each button, key and click calls on the right rule, and that tabs keep in step.
- **Getting an answer:** that no rule panics, that a glide finds a path and lands, and that the search for a shortest way ends.

### The hoops

- **The world that you see is the one that you reach.** Proved: a click's glide crosses just the openings on its line of sight, at any frame rate. Walking that line crosses them too, if its steps are measured as the whole line is. Only tested: that a glide makes each crossing at the moment that you go through.
- **A click does what its label says.** Only tested, on both sides of the edges of views and of the pedestal, with the mouse between pixels.
- **Reversing your crossings leads back.** Proved for any crossings, from any world. Walking a line backward reverses its crossings, if it's measured the same both ways.
- **Every world can be reached.** Proved: from any other, in at most three crossings.
- **No seams show in midair.** Proved: a small loop round a line where two openings meet ends in the world where it began. Only tested: that the hoops' shapes leave no other place for a seam, and that worlds meet only along a rim in the picture.
- **Overlaps lead somewhere else again.** Proved: one opening always leads to another world. Two different hoops lead where no single opening does, and all three lead where no two do.
- **Order matters.** Proved: openings of two different hoops lead elsewhere if you take them in the other order.
- **Stop, Go and Retrace do as they say, even in a glide.** Proved: Stop leaves no crossing ahead, if there's a way down. The crossings that Go or Retrace plans end where its route does, and a route only gives up by itself if no path is found. Only tested: that walking waits until a route is over.
- **A walker is stopped just where a rim is drawn.** Only tested, on 360 walks from the ring path and on generated ones.

### The notebook

- **It lists the worlds that you've visited.** Proved: a crossing adds just its own world and passage. Home and the world that you're in are listed, none is listed twice, the cards keep their order, and the map joins only listed worlds.
- **It notes your own crossings.** Proved: they come only from a walk, a drag or a glide. Only tested: that each one is noted, and only once.
- **Its routes work.** Proved: each card's route leads from Home to its world, and is as short as your map allows. So is Go's way to any listed world, which from Home is the card's route. Retrace ends at Home. Only tested: that Retrace makes your own crossings, in reverse.
- **The round's score is right.** Proved: the round finishes when you're first home with all sixteen. Its score is the count at that moment, which is at least sixteen.
- **Start again asks first, and keeps only your best.** Proved.

### The keepsakes

- **Each keepsake is in exactly one place.** Proved, even for a saved notebook. A swap exchanges just what you hold and what lies here, and never moves a returned keepsake. A crossing never swaps. Only tested: that a swap waits until a glide or a route is over.
- **The keepsake that you see is the one that you find.** Only tested, for all sixteen, in person and through an opening.
- **Every muddle can be finished.** Proved: the keepsakes' hints finish any muddle, from any garden. If it's one chain through all sixteen gardens, and you follow them from the first taking, they finish it in its perfect count. Only tested: that each muddle that you're given is one chain, that the first is the one listed above, and that new ones differ.
- **The count and the best are right.** Proved: the count starts at the first taking, and goes up by one with each crossing until the last return. No muddle ends under its perfect count. The last return keeps the lower of your old best and your crossings over perfect, and a new muddle changes nothing else in the notebook. A count or a best that an earlier version saved is kept as it is, even if crossings were won back for it.
- **Hints lead the right way.** Proved: while you hold a keepsake, the hint is a shortest way to its garden. With empty hands it leads to a garden that you haven't visited, and once there's none, by a shortest way to a nearest stray keepsake. It never asks for a swap at a returned one. Only tested: that the unvisited garden is a nearest one.
- **The notebook's drawings show just the keepsakes that its words name.** Only tested, for all sixteen: lying, held and returned.

### Taking back

- **It leaves the whole notebook as it was just before the crossing.** Proved for one crossing, keepsakes and best included. Only tested: taking back several, and where you then stand.
- **Any swap ends it.** Proved for one crossing: it's refused if a swap has been made since, and never otherwise. Only tested: that the page tells the history of each swap.
- **It never adds to a count.** Proved, given the check at each press (see below): the keepsakes' count goes down by one if the crossing was counted there, and otherwise stays. It swaps no keepsake, and changes neither your best nor a finished muddle's count.
- **Three in a row is the limit.** Proved. Only tested: the other times that the button is off, such as during a glide, or after a reload or another tab's change.

### What's on the screen

None of this is proved.

- **A phone's eight buttons are on the first screen, and the crossing buttons stay put.** Tested through a whole game at 390 by 800, and at each stage of two games on five emulated touch screens.
- **Every window from 320 by 256 up has room for the picture, the garden's name and the trail.** Tested in sixty sizes. The notebook's pages, the dialogs, a message and the label are tested in the smallest.
- **The pictures come back after the graphics are reset.** test/graphics_reset.py restarts a real Chromium's graphics. A browser that doesn't tell the page is only imitated there.

### What's checked as it runs

- **A glide's path,** each time that one is planned. It's only used if it starts where you are and crosses just what was seen or asked for, and the proofs about glides rest on that check. If no path is found, a click says so, and a route stops where it is.
- **A saved notebook,** when it's read. One with a false route, a missing world, a stray passage, a missing or doubled keepsake or an impossible count gives way to a fresh one. The whole walk isn't saved, so a careful forgery, such as a better score that's still possible, or a muddle that isn't one chain, is read back. The cards' routes are worked out from the saved map, so they're the shortest whichever version of the page saved it.
- **Taking back,** at each press. The notebook that it goes back to has to have just one crossing fewer, and the same keepsakes and best. If it hadn't, the press would panic and change nothing.

### How the picture is tested

The real canvas is compared with a plain painter, in site/src/art/tracer.tests. That covers the sky, hills, stars, sun, ground, plants and weather: all sixteen worlds from one place among the hoops, several views from outside them, and two from the air. It also covers each kind of moving weather, the keepsakes, and a pedestal that's been emptied, changed or celebrated.

The plain painter shares the page's shapes and colors, so it checks which world each thing belongs to, and not how it looks. It knows two patches of the Earth. It leaves out lamps' glows, reflections, a few oddly shaped plants and the edges of things.

## Choices where the brief is silent

- An opening leads to the same world from either side.
- The high openings can't be reached on foot, so a click carries you along the line of sight through the air. A line that grazes a rim is nudged to one through the same openings, and a glide that can't get clear brushes through the rim. Every world can also be reached on foot.
- A walker is stopped just when their eye would go into a rim as it's drawn, which is a tube 48 cm thick. They halt within 5 cm of it, since sliding round it would change their line. A line that clears every rim is never stopped, and one that goes more than 2 mm into a rim always is. Plants and the pedestal stop nobody, and the garden's edge, 30 m out, turns a walker aside.
- A stroll crosses nothing, and keeps 70 cm from the rims. It stops short where it has to, and is refused if it can't go a tenth of the way.
- The label follows the mouse or the keyboard, whichever was used last, and pressing the mouse's button counts as using it. The keyboard's goes when the focus leaves the picture. While W is held its tip is on the horizon, so it's out of sight if R has tipped that out of the picture.
- Esc or Stop comes down on the ring path, in the world that the glide has got to.
- An opening shows its own world's weather all the way from the eye, so snow doesn't fall in front of a view where it isn't snowing.
- A world counts as visited even if you only pass through it between two openings. Every crossing counts toward the score unless it's taken back, including those of Go and Retrace.
- Stepping straight back rubs out the trail's last crossing, and coming home clears it.
- The notebook and the world that you're in are saved in the browser, and shared by its tabs. A reload puts you back on the path in that world.
- Once the message about an unreadable notebook is dismissed, a reload doesn't repeat it. A tab that's already open keeps the notebook that it has, and says nothing.
- "Muddle them again" stays in the notebook for as long as you have a best, even after Start again. If a muddle is under way, it asks first.
- A click anywhere in the box round a keepsake counts as a click on its pedestal. During a glide or a route, or once its keepsake is back, a click on your own pedestal does nothing. A double click swaps once.
- Two quick taps or clicks close together count as one, on the picture, the swap button or the crossing buttons, and even on neighboring buttons.
- A keepsake keeps its own colors in every world, and a returned one has a sunburst behind it.
- "Everything in its place" opens only in the tab that made the last return, and only that tab announces a swap. A swap in one tab stops a glide in another, as a crossing does.
- "Three in a row" counts presses, and only a crossing starts a new row, which may reach further back than the last one did. Quick presses all count, so a double click takes back two. A screen reader hears the garden's name, as it does after a crossing.
- The drawings are beside the two lines above the swap button. The gardens' cards have only words.
- On a phone the hints, the advice and the notebook's title come after its eight buttons, so that those stay put. At 390 by 800 all eight are on the first screen throughout the game. Messages show over the picture.
- In any window from 320 by 256 up, the picture is at least 240 by 160, and nothing scrolls sideways. The notebook narrows beside it, and goes below it in a window that's under 560 wide. If that's 420 high or less too, the whole page scrolls, from anywhere but the picture, where the wheel walks and a drag circles. In so small a picture a message can cover the name or the trail, until it goes or you dismiss it.
- If the browser resets its graphics, the garden, the keepsakes' drawings and the gardens' little pictures come back by themselves. Chromium tells the page when that happens. In a browser that doesn't, they come back by your next crossing or swap.
- If your device asks for reduced motion, the weather stands still and a glide becomes a cut.

## The code

- site/src/rules/ has no vars or views. `worlds`, `keepsakes`, `muddle`, `notebook` and `history` have the game, `hoops`, `planes`, `camera`, `panes` and `pedestal` have the geometry, and `walking`, `pilot`, `flight` and `course` have the movement. `laws`, `sightlines` and `tidying` are all proofs.
- site/src/art/ paints. Every world has the same `layout`, and `plantings` says what fills it. `curios` draws the keepsakes, for the garden and the notebook alike.
- site/src/ has the state (`journey`, `wanderer` and `keys`) and the views. `still` keeps the small pictures painted, and `app` has the claims about the whole page.

The page uses Stet's look, dialog, tabs, toasts, notices, tooltips and extra/gestures. It leaves out widgets/shortcuts, which hears presses while walking needs held keys, and extra/data_table, since the routes are a short list of cards with nothing to sort. The label over a view isn't a tooltip, because it follows a point on the canvas and not an element.
