# Three Rings, Many Gardens

Three giant hoops stand in a garden, linked as a trio although no two are linked alone. Each view through them is the same spot in another world, and where openings overlap you see somewhere else again. There are sixteen worlds. Visit them all and come home. A perfect round takes sixteen crossings. Each garden also owns a keepsake, and all sixteen are in the wrong gardens. Take them back.

It's a web page that draws on a 2D canvas, written in Stet. Stet's pages are experimental, and this one has only been tried in Chromium.

    stet run --watch    # serves it, and prints the address
    stet test           # needs Node 22.15 or later, and Chromium
    stet prove
    stet release        # writes the site to site/dist

## How to play

- **Click or tap a view** to glide down that line of sight, or open ground to stroll there. Esc stops.
- **Drag** to circle the hoops, and scroll or pinch to go nearer.
- **W A S D** walk, **Q E** turn, and **R F** look up and down. The arrow keys walk and turn too.
- With the focus on the picture, **Enter** or **Space** does what a click at its middle does, once for each press: it glides, strolls, swaps or is refused. The keyboard's label names that line, and also shows when Tab brings the focus to the picture. Only while W or the up arrow is held does it name the level line that's being walked.
- Each hoop has a **low** opening and a **high** one. The six buttons go through one at a time, so the whole game can be played without the picture.
- The **notebook** keeps a map, and a card for each world that you've found, with a shortest route from home by passages that you've walked. **Go** takes you to one by the shortest way on your map, which from Home is the route on its card. **Retrace my steps** makes your crossings in reverse.
- If your saved notebook can't be read, you get a new one, and the page says so until you dismiss that, make a crossing or swap a keepsake. The old text is kept in the browser, where the first crossing or swap moves it to `notebook.unread`.

### The keepsakes

- In the first muddle, each keepsake lies in the garden before its own in this list, and the kettle lies in the last: Home (kettle), Snowfall (sled), The Reef (anchor), Embers (bellows), Overgrown (shears), Lantern Night (drum), Crystal (prism), The Moon (telescope), Leaf Fall (rake), Blossom (kite), Sunflowers (hat), The Flood (boat), The Dunes (hourglass), The Sketch (pencil), Toadstools (basket), Cloudtop (harp).
- Every world has a **pedestal** on the same spot. An opening shows that world's pedestal, with what lies on it now.
- You carry one keepsake at most. The **swap button**, or a click on your own world's pedestal, exchanges it with what lies here, but not during a glide or a route. A keepsake on its own pedestal is returned, and stays there. Crossings bring along what you hold, and never swap.
- The keepsakes have their own **count**: every crossing from the first taking to the last return, less any that you take back. The **perfect count** is the sum of each keepsake's fewest crossings to its garden, as the muddle began. Your **best** is the fewest crossings over perfect of any finished muddle.
- While you hold a keepsake, a **hint** is a shortest way to its garden by any openings, or the swap once you're there. With empty hands it leads to the nearest garden that you haven't visited, and after those to the nearest stray keepsake.
- Once you've finished a muddle, **Muddle them again** draws a new one, which is one chain through all sixteen gardens. It resets only the keepsakes and their count. **Start again** brings back the first muddle, and keeps your best.
- The notebook has a **drawing** of the keepsake that lies here, and of the one that you hold, beside the words that name it. A returned one has its sunburst. An empty pedestal and empty hands have none.
- All of that is saved with the notebook. One from before there were keepsakes opens with the first muddle, and one with a keepsake missing or doubled can't be read.

### Taking back a crossing

- **Take it back** takes back your latest crossing, however you made it. You're at once in the garden that you made it from, standing where a reload would put you, and the trail is as it was. It's saved, and it isn't itself a crossing.
- The crossing comes off the round's count, and off the keepsakes' count if it was counted there.
- Each press takes back one more, up to three in a row. The button is off during a glide or a route, and doesn't reach back past a reload, Start again, a new muddle or a change in another tab.
- A garden or a passage that the crossing found is forgotten with it, and a round that it finished is unfinished again. Otherwise a round could take fewer than sixteen crossings.
- A swap is never taken back, and what you hold comes with you. So after a swap the button is off in two cases: if the keepsakes' count and the crossings that they still need would come to less than the perfect count, and if that swap was the last return, whose score is final.

**Open question:** should any swap end what can be taken back? The ticket doesn't list one, so it doesn't. But a player who's over perfect can then win crossings back, down to the perfect count, by crossing, swapping and taking the crossing back.

## The rules that it keeps

The hoops are three ellipses in planes at right angles. The worlds are the sixteen elements of the Pauli group: the low openings multiply by X, Y and Z, and the high ones by −X, −Y and −Z.

The proofs stop at the floats. Those measure a line's *passes*: which planes it goes through, in what order, and whether inside each rim. What follows from the passes is proved. That the measuring is right is only tested, and so is everything that the page paints or shows.

| Rule | Proved | Only tested |
|-|-|-|
| The world that you see is the one that you reach | Steps that find the same passes as one look cross the same openings, and no step misses a plane or counts it twice. After a click that's accepted, the crossings ahead are just those on its line of sight. However its frames fall, a glide takes its crossings from the front of those, and has made them all when it lands | That steps do find the same passes, and that a walk reports all of its steps. That a glide lands, and makes each crossing as the eye goes through. Which line a pixel, the label or a click stands for, and that Enter and Space stand for a click at the middle. The real canvas's sky, hills, stars, ground, plants and weather, against a plain painter: all sixteen worlds from one place among the hoops, several views from outside them, which take in the sun and the Earth, and two from the air. With motion on, each of the nine kinds of weather in a view, and the snow at the start a second apart |
| A walker is stopped just where a rim is drawn (see below) | Nothing | 360 walks from round the ring path and generated ones from anywhere, against a slow measure of the rims, and four on the real canvas |
| Reversing your crossings leads back | For any list of crossings, from any world. A line that's walked backward reverses its crossings, if it finds its passes in reverse | That it does find them in reverse |
| Stop, Go and Retrace do as they say, even in the middle of a glide | If a way down is found, Stop leaves no crossing ahead. What's ahead after Go or Retrace leads where that route does. A route is only given up if no path is found through its next opening | That one is always found. The buttons and keys, and that walking waits until a route is over |
| Every world can be reached | From any other, in at most three crossings | That a path through each opening is found from wherever you are |
| No seams show in midair | The four crossings round a line where two openings meet end in the world where they began. A line that passes two planes at once ends in the same world in either order, unless it's inside the cut hoop and outside the cutting one | That the shorter axis of a cut hoop lies inside the cutting one, so that this can't happen. That those are the only places where a seam could be, and that worlds only meet along a rim in the picture |
| Overlaps lead somewhere else again | One opening never leads to the world that you're in. Two different hoops lead where no single opening does, and all three lead where no two do | |
| Order matters | Swapping two different hoops in a pair of crossings changes where it ends | |
| The notebook tells the truth | Each card's route leads from home to its world by passages on the map, and no such way is shorter. From home, Go's way is that same route. Home and the world that you're in are listed, none is listed twice, and the map joins only listed worlds. A crossing adds just its own world and passage, and the cards keep their order. Go has a way to every listed world, which keeps to the map and is as short as the map allows. Retrace's list ends at home, and a hint ends in an unvisited world. The round finishes when you're first home with all sixteen, and scores the crossings so far, which are at least sixteen. The page notes only crossings that a walk, a drag or a glide reported, and Start again waits for a yes | That every reported crossing is noted, and only once. That Retrace's list is your own crossings, in reverse. That the search for the shortest ways ends. Saving, and the message about a notebook that can't be read |
| Each keepsake is in exactly one place | In every muddle, even one that's read from a save. A swap exchanges just the hand and this garden's pedestal, unless that keepsake is returned, and then it changes nothing. A crossing moves no keepsake from the hand or a pedestal. Nothing but the wanderer's one swap function swaps | That it waits until a glide or a route is over. The first muddle's list. What the notebook, the cards, the map and the label say, what a screen reader is given, and two tabs at once |
| The keepsake that you see is the one that you find | Only what the first row says about worlds | The real canvas against the plain painter: all sixteen keepsakes in person and through an opening, and a pedestal that's been emptied, changed or celebrated. Which pixels count as your own pedestal |
| Every muddle can be finished | From any muddle and any world, going to each hinted garden and swapping there comes to an end, with all sixteen returned. A fresh one, begun in any garden, then takes just its perfect count. No finished muddle has a lower count. The first muddle and each that's drawn are one chain through all sixteen | That none of that panics. That the draws differ |
| The keepsakes' score and hints | The count starts at the first taking, and goes up by one with each crossing until the last return. The last return leaves the lower of the old best and the crossings over perfect. A new muddle changes nothing else in the notebook, and Start again keeps only the best. A hint to a keepsake or its garden is a shortest way, the stray that it picks is a nearest one, and it never asks for a swap at a returned keepsake | All of that again against a plain model. That a hint to an unvisited garden picks a nearest one. The two dialogs, and the phone's layout |
| Taking back a crossing puts you in the garden that you made it from | For one crossing and any number of swaps after it, the garden, the trail and the round's count are those from before it. With no swap it's never refused, and the whole notebook is as it was. A history offers the latest crossing first, and none after three in a row | Longer games, and just when a swap turns the button off, against a plain list of the crossings. That the page keeps its history in step, and drops it at a reload, Start again, a new muddle or another tab's change. That the button waits for a glide or a route, where you then stand, and what a screen reader is given |
| Taking back never adds to a count | The keepsakes' count goes down by one if the crossing was counted there, and otherwise stays. No keepsake moves from the hand or a pedestal, and neither the best nor a finished muddle's count changes. The round's count goes down by one, which rests on the third check below | |
| The notebook's drawings show just the keepsakes that its words name | Nothing | The real drawings against a plain painter, for all sixteen: lying, held and returned. That an empty pedestal and empty hands have none |

Three things are checked at run time:

- **A glide's path,** each time that one is planned. The pilot proposes shapes, and takes one only if it starts at the eye and crosses just what was seen or asked for. The proofs about glides rest on that check, and don't say that a path is found. If none is, a click says so, and a route stops where it is.
- **A saved notebook,** when it's read. One that breaks a notebook's claims gives way to a fresh one. That refuses false routes, missing worlds, stray passages, keepsakes that are missing or doubled, and impossible counts. The whole walk isn't saved, so a careful forgery, such as a better score that's still possible, or a muddle that isn't one chain, is read back. The cards' routes are worked out from the saved map, so they're the shortest whichever version of the page saved it.
- **The notebook that's gone back to,** each time that a crossing is taken back. It has to have just one crossing fewer. If it hadn't, the press would panic and change nothing.

The plain painter in site/src/art/tracer.tests shares the page's shapes and colors, so it checks which world each thing belongs to, and not how it looks. It knows two patches of the Earth. It leaves out lamps' glows, reflections, a few oddly shaped plants and the edges of things.

## Choices where the brief is silent

- An opening leads to the same world from either side.
- The high openings can't be reached on foot, so a click carries you along the line of sight through the air. A line that grazes a rim is nudged to one through the same openings, and a glide that can't get clear brushes through the rim. Every world can also be reached on foot.
- A walker is stopped just when their eye would go into a rim as it's drawn, which is a tube 48 cm thick. They halt within 5 cm of it, since sliding round it would change their line. A line that clears every rim is never stopped, and one that goes more than 2 mm into a rim always is. Plants and the pedestal stop nobody, and the garden's edge, 30 m out, turns a walker aside.
- A stroll crosses nothing, and keeps 70 cm from the rims. It stops short where it has to, and is refused if it can't go a tenth of the way.
- The label follows the mouse or the keyboard, whichever was used last. The keyboard's goes when the focus leaves the picture. While W is held its tip is on the horizon, so it's out of sight if R has tipped that out of the picture.
- Esc or Stop comes down on the ring path, in the world that the glide has got to.
- An opening shows its own world's weather all the way from the eye, so snow doesn't fall in front of a view where it isn't snowing.
- A world counts as visited even if you only pass through it between two openings. Every crossing counts toward the score unless it's taken back, including those of Go and Retrace.
- Stepping straight back rubs out the trail's last crossing, and coming home clears it.
- The notebook and the world that you're in are saved in the browser, and shared by its tabs. A reload puts you back on the path in that world.
- Once the message about an unreadable notebook is dismissed, a reload doesn't repeat it. A tab that's already open keeps the notebook that it has, and says nothing.
- "Muddle them again" stays in the notebook for as long as you have a best, even after Start again. If a muddle is under way, it asks first.
- A click anywhere in the box round a keepsake counts as a click on its pedestal. During a glide or a route, or once its keepsake is back, a click on your own pedestal does nothing. A double click swaps once.
- A keepsake keeps its own colors in every world, and a returned one has a sunburst behind it.
- "Everything in its place" opens only in the tab that made the last return, and only that tab announces a swap. A swap in one tab stops a glide in another, as a crossing does.
- "Three in a row" counts presses, and only a crossing starts a new row, which may reach further back than the last one did. Quick presses all count, so a double click takes back two. A screen reader hears the garden's name, as it does after a crossing.
- The drawings are beside the two lines above the swap button. The gardens' cards have only words.
- On a phone the notebook's title comes after its buttons. Messages show over the picture.
- If your device asks for reduced motion, the weather stands still and a glide becomes a cut.

## The code

- site/src/rules/ has no vars or views. `worlds`, `keepsakes`, `muddle`, `notebook` and `history` have the game, `hoops`, `planes`, `camera`, `panes` and `pedestal` have the geometry, and `walking`, `pilot`, `flight` and `course` have the movement. `laws`, `sightlines` and `tidying` are all proofs.
- site/src/art/ paints. Every world has the same `layout`, and `plantings` says what fills it. `curios` draws the keepsakes, for the garden and the notebook alike.
- site/src/ has the state (`journey`, `wanderer` and `keys`) and the views. `app` has the claims about the whole page.

The page uses Stet's look, dialog, tabs, toasts, notices, tooltips and extra/gestures. It leaves out widgets/shortcuts, which hears presses while walking needs held keys, and extra/data_table, since the routes are a short list of cards with nothing to sort. The label over a view isn't a tooltip, because it follows a point on the canvas and not an element.
