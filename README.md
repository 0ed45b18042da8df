# Three Rings, Many Gardens

This is a game about finding your way when the order of your steps matters. Three giant hoops stand in a garden, linked as a trio although no two are linked alone. Each view through them is the same spot in another garden. The code, the brief and some of the page say "world", which means the same as "garden".

You have two things to do. The **round** is to visit all sixteen gardens and come home. The **muddle** is that each garden owns a keepsake, and all sixteen lie in the wrong gardens, so you carry them back. Fewer crossings make a better score in both.

## Start it and play

The game is a web page that draws on a 2D canvas. It's written in Stet, whose pages are experimental, and it has only been tried in Chromium. With Stet and Node 22.15 or later, run this and open the address that it prints:

    stet run --watch

Beside the picture is your **notebook**, which has a button for each hoop's **low** opening and its **high** one. You can play the whole game from there. To return your first keepsake:

1. Press **Take the sled**. The notebook says "You hold the sled, which belongs in Snowfall."
2. Press **low Ruby**, and wait until you land in Snowfall.
3. Press **Swap the sled for the anchor**. The notebook says "1 of 16 returned" and "1 crossing, perfect is 30".

For a perfect round, press **Start again** and **Erase it**. Then cross low Gold, low Ruby, low Gold and low Azure, four times over. "Home again" opens, and says that you came home in 16 crossings.

You can also move about in the picture.

| To | Do this |
|-|-|
| Glide into a view, or stroll to open ground | Click or tap it |
| Swap | Click or tap your own garden's pedestal |
| Do what a click at the middle does | Press Enter or Space, with the focus on the picture |
| Stop a glide | Press Esc or **Stop** |
| Circle the hoops | Drag |
| Go nearer | Scroll or pinch |
| Walk, turn, and look up or down | Hold W A S D, Q E, and R F. The arrow keys walk and turn too |

The notebook keeps a map, and a card for each garden that you've found. **Go** takes you to one of those, **Retrace my steps** takes you home, **Take it back** undoes a crossing, and **Hints** suggests what to do next.

## What's proved, and what's only tested

The proofs are about the game's rules. They all rely on three things that are only tested. The first is the measuring of which hoops' planes a line goes through, in what order, and whether inside each rim. The second is the page: all that it paints, says and saves, that each control calls on the right rule, and that tabs keep in step. The third is that there's an answer: no rule panics, a glide finds a path and lands, and the search for a shortest way ends.

### The hoops

These are proved:

- A click's glide crosses just the openings on its line of sight, at any frame rate. So does a walk along that line, if its steps are measured as the whole line is.
- Reversing any crossings leads back. Walking a line backward reverses its crossings, if it's measured the same both ways.
- Every garden is at most three crossings from any other.
- One opening always leads to another garden. Two different hoops lead where no single opening does, and somewhere else in the other order. All three lead where no two do.
- A small loop round a line where two openings meet ends in the garden where it began, so there's no seam in midair there.
- Stop leaves no crossing ahead, if there's a way down. The crossings that Go or Retrace plans end where its route does, even in a glide, and a route only gives up by itself if no path is found.

It's only tested that a glide makes each crossing at the moment that you go through, that a click does what its label says, and that walking waits until a route is over. Tests alone show that the hoops' shapes leave no other place for a seam, and that gardens meet only along a rim in the picture.

The proofs about glides rest on a check that runs each time that one is planned. A path is only used if it starts where you are, and crosses just what was seen or asked for. If there's none, a click says so, and a route stops where it is.

### The notebook

These are proved:

- A crossing adds just its own garden and passage. Home and the garden that you're in are listed, none is listed twice, the cards keep their order, and the map joins only listed gardens.
- Crossings come only from a walk, a drag or a glide.
- Each card's route leads from Home to its garden, and is as short as your map allows. So is Go's way to any listed garden, which from Home is the card's route. Retrace ends at Home.
- The round finishes when you're first home with all sixteen. Its score is your crossings at that moment, which are at least sixteen.
- Start again asks first, and keeps only your best.

It's only tested that each crossing is noted just once, and that Retrace makes your own crossings in reverse.

### The keepsakes

These are proved:

- Each keepsake is in exactly one place, even in a saved notebook, and you hold one at most.
- A swap exchanges just what you hold and what lies here. A keepsake on its own pedestal is returned, and no swap moves it. A crossing brings along what you hold, and never swaps.
- The keepsakes have their own **count**, which starts at the first taking, and goes up by one with each crossing until the last return.
- The **perfect count** is the sum of each keepsake's fewest crossings to its garden, as the muddle began. No muddle ends under it.
- Your **best** is the fewest crossings over perfect of any muddle that you've finished.
- **Muddle them again** changes nothing in the notebook but the keepsakes and their count.
- While you hold a keepsake, the hint is a shortest way to its garden by any openings, or the swap once you're there. With empty hands it leads to a garden that you haven't visited, and after those by a shortest way to a nearest stray keepsake. It never asks for a swap at a returned one.
- The keepsakes' hints finish any muddle, from any garden. If it's one chain through all sixteen gardens, and you follow them from the first taking, they finish it in its perfect count.

It's only tested that each muddle that you're given is one chain, that new ones differ, that a hint's unvisited garden is a nearest one, and that you can't swap during a glide or a route. Every garden's pedestal is on the same spot, and tests alone show that the keepsake that you see on it through an opening is the one that you'd find there now.

### Taking back

These are proved:

- Taking back one crossing leaves the whole notebook as it was just before it. So the crossing comes off each count that it was on, whatever it found is forgotten, and a round that it finished is unfinished again. No count goes up, and no keepsake, best or finished muddle's count changes.
- One crossing can't be taken back once you've taken a keepsake, put one down or exchanged two. A swap that's refused ends nothing.
- Three presses in a row is the limit.

Each press also checks that the earlier notebook has just one crossing fewer, and the same keepsakes and best. If it hadn't, the press would panic and change nothing.

It's only tested that the page tells its history of each swap, and that later crossings can be taken back as far as that swap, one for each press.

## The other rules

None of these is proved. Many are choices where the brief is silent.

### Moving

An opening leads to the same garden from either side. Every garden can be reached on foot, but the high openings can't, so a glide carries you through the air. A line that grazes a rim is nudged to one through the same openings, and a glide that can't get clear brushes through the rim. Stopping comes down on the ring path, in the garden that the glide has got to.

A walker is stopped just when their eye would go into a rim as it's drawn, which is a tube 48 cm thick. They halt within 5 cm of it, and don't slide round it. A line that clears every rim is never stopped, and one that goes more than 2 mm into a rim always is. Plants and the pedestal stop nobody, and the garden's edge, 30 m out, turns a walker aside. A stroll crosses nothing, and keeps 70 cm from the rims. It stops short where it has to, and is refused if it can't go a tenth of the way.

A garden counts as visited even if you only pass through it between two openings. Every crossing counts toward the score, including those of Go and Retrace. Stepping straight back rubs out the trail's last crossing, and coming home clears the trail.

### Clicks and the label

A label over the picture says what a click would do. It follows the mouse or the keyboard, whichever was used last, and pressing the mouse's button counts as using it. The keyboard's label also shows when Tab brings the focus to the picture, and goes when the focus leaves. It names the line through the middle, except that while W or the up arrow is held it names the level line that's being walked. Its tip is then on the horizon, which R may have tipped out of sight.

Enter and Space act once for each press. Two quick clicks or taps close together count as one, on the picture, the swap button, the crossing buttons, Stop and Retrace, and even on neighboring buttons.

A click anywhere in the box round a keepsake is a click on its pedestal. If you can't swap, a click on your own pedestal does nothing.

### Muddles

In the first muddle, which Start again brings back, each keepsake lies in the garden before its own in this list, and the kettle lies in the last: Home (kettle), Snowfall (sled), The Reef (anchor), Embers (bellows), Overgrown (shears), Lantern Night (drum), Crystal (prism), The Moon (telescope), Leaf Fall (rake), Blossom (kite), Sunflowers (hat), The Flood (boat), The Dunes (hourglass), The Sketch (pencil), Toadstools (basket), Cloudtop (harp).

"Muddle them again" is in the notebook for as long as you have a best, and asks first if a muddle is under way.

The two lines above the swap button each have a drawing of just the keepsake that they name, and none for an empty pedestal or empty hands. The cards name keepsakes only in words. A keepsake keeps its own colors in every garden, and a returned one has a sunburst behind it, in the notebook too.

### The "Take it back" button

It works however you made the crossing. You're at once in the garden that you came from, standing where a reload would put you, and a screen reader hears its name, as after a crossing. That's saved, and isn't itself a crossing.

Quick presses all count, so a double click takes back two. Only a crossing starts a new row of presses, which may reach further back than the last row did. The button is off during a glide or a route, and doesn't reach back past a reload, Start again, a new muddle or a change in another tab.

### Saving, and several tabs

The notebook, the keepsakes and the garden that you're in are saved in the browser, and shared by its tabs. A reload puts you back on the path in that garden. A crossing or a swap in one tab stops a glide in another. Only the tab that made a swap announces it, or opens "Everything in its place" after the last return.

A saved notebook is checked when it's read. One with a false route, a missing garden, a stray passage, a missing or doubled keepsake or an impossible count can't be read. The whole walk isn't saved, so a careful forgery is read back, such as a better score that's still possible, or a muddle that isn't one chain.

If your notebook can't be read, you get a new one, and the page says so until you dismiss that, cross or swap. A reload doesn't repeat a dismissed message. The old text stays in the browser, and the first crossing or swap moves it to `notebook.unread`. A tab that's already open keeps the notebook that it has, and says nothing.

Notebooks from earlier versions still open, and their cards' routes are worked out afresh from the map. One from before there were keepsakes gets the first muddle. A count or a best is kept as it is, even if crossings were won back for it.

### The screen

In any window from 320 by 256 up, the picture is at least 240 by 160, there's room for the garden's name and the trail, and nothing scrolls sideways. The notebook narrows beside the picture, and goes below it in a window that's upright or under 560 wide. Under 560 wide and at most 420 high, the whole page scrolls, from anywhere but the picture, where the wheel still walks and a drag circles. Messages show over the picture, and in so small a one they can cover the name or the trail until they go or you dismiss them.

On a phone the hints, the advice and the notebook's title come after its eight buttons, so that the crossing buttons stay put. At 390 by 800 all eight are on the first screen throughout the game. Two things stay as they are on purpose: at 1280 by 800 a line of advice moves the crossing buttons down, and on a phone Tab reaches Hints before them.

An opening shows its own garden's weather all the way from the eye, so snow doesn't fall in front of a view where it isn't snowing. If your device asks for reduced motion, the weather stands still and a glide becomes a cut.

If the browser resets its graphics, all the pictures and drawings come back by themselves. Chromium tells the page when that happens. In a browser that doesn't, they come back by your next crossing or swap.

## Working on it

    stet prove
    stet test           # needs Chromium, and takes about seven minutes
    stet test --scripts # also needs Python 3.10 or later
    stet release        # writes the site to site/dist

### The code

The hoops are three ellipses in planes at right angles. The gardens are the sixteen elements of the Pauli group: the low openings multiply by X, Y and Z, and the high ones by −X, −Y and −Z.

- site/src/rules/ has no vars or views. `worlds`, `keepsakes`, `muddle`, `notebook` and `history` have the game. `hoops`, `planes`, `camera`, `panes` and `pedestal` have the geometry, and `walking`, `pilot`, `flight` and `course` have the movement. `laws`, `sightlines` and `tidying` are all proofs.
- site/src/art/ paints. Every garden has the same `layout`, `plantings` says what fills it, and `curios` draws the keepsakes.
- site/src/ has the state, in `journey`, `autosave`, `wanderer` and `keys`, and the views. `stage` keeps the picture painted, `steering` has its gestures and `label` its label. `still` keeps the small pictures painted. app.stet has the claims about the whole page, and app.css has all its layouts.

The page uses Stet's look, dialog, tabs, toasts, notices, tooltips and extra/gestures. It leaves out widgets/shortcuts, which hears presses while walking needs held keys, and extra/data_table, since the routes are a short list of cards with nothing to sort. The label isn't a tooltip, because it follows a point on the canvas and not an element.

### The tests

A module's tests are in the .tests file of the same name. The page tests share the steps in visitor.tests, and store notebooks by saves.tests.

screens.tests has the tests of layout. It plays a whole game at 390 by 800, and shows each stage of two games on five emulated touch screens. It measures the page in seventy sizes of window, and the notebook's pages, the dialogs, a message and the label only in the smallest.

Clicks are tried on both sides of the edges of views and of the pedestal, with the mouse between pixels. The rims are tried on 360 walks from the ring path, and on generated ones. All sixteen keepsakes are looked at in person, through an opening, and in the notebook as they lie, are held and are returned. test/graphics_reset.py restarts a real Chromium's graphics, and only imitates a browser that doesn't tell the page.

The real canvas is compared with a plain painter, in site/src/art/tracer.tests. That covers the sky, hills, stars, sun, ground, plants and moving weather, for all sixteen gardens from one place among the hoops, in several views from outside them, and in two from the air. It also covers a pedestal that's been emptied, changed or celebrated. The plain painter shares the page's shapes and colors, so it checks which garden each thing belongs to, and not how it looks. It knows two patches of the Earth, and leaves out lamps' glows, reflections, a few oddly shaped plants and the edges of things.
