# Three Rings, Many Gardens

Three giant hoops stand in a garden, linked as a trio although no two are linked alone. Each view through them is the same spot in another world, and where openings overlap you see somewhere else again. There are sixteen worlds. Visit them all and come home. A perfect round takes sixteen crossings.

It's a web page that draws on a 2D canvas, written in Stet. Stet's pages are experimental, and this one has only been tried in Chromium.

    stet run --watch    # serves it, and prints the address
    stet test           # needs Node 22.15 or later, and Chromium
    stet prove
    stet release        # writes the site to site/dist

## How to play

- **Click or tap a view** to glide down that line of sight, or open ground to stroll there. Esc stops.
- **Drag** to circle the hoops, and scroll or pinch to go nearer.
- **W A S D** walk, **Q E** turn, and **R F** look up and down. The arrow keys walk and turn too.
- Each hoop has a **low** opening and a **high** one. The six buttons go through one at a time, so the whole game can be played without the picture.
- The **notebook** keeps a route to each world that you've found, and a map. **Go** takes you to one, and **Retrace my steps** makes your crossings in reverse.

## The rules that it keeps

The hoops are three ellipses in planes at right angles. The worlds are the sixteen elements of the Pauli group: the low openings multiply by X, Y and Z, and the high ones by −X, −Y and −Z. The proofs are about lists of crossings. The geometry that turns a step or a pixel into such a list uses floats, and is only tested.

| Rule | Proved | Only tested |
|-|-|-|
| The world that you see is the one that you reach | Nothing | The picture, the label, walking and gliding all ask one function, `hoops.crossings`, and agree on generated lines of sight. On the real canvas, the sky seen in an opening is the sky after going there |
| Reversing your crossings leads back | For any list of crossings, from any world | That walking a line backward reverses its crossings, and that a glide crosses just what it was asked to |
| Every world can be reached | From any other, in at most three crossings | That a path through each opening is found from wherever you are |
| No seams show in midair | The four crossings round a line where two openings meet end in the world where they began | That those are the only places where a seam could be, and that worlds only meet along a rim in the picture |
| Overlaps lead somewhere else again | One opening never leads to the world that you're in. Two different hoops lead where no single opening does, and all three lead where no two do | |
| Order matters | Swapping two different hoops in a pair of crossings changes where it ends | |
| The notebook tells the truth | Each route leads from home to its world. A crossing adds just the world that it reaches, and no world is listed twice. The lists for Go and Retrace end where they should, and a hint ends in an unvisited world. The round finishes when you're first home with all sixteen | That shorter routes replace longer ones, the map, the final score, saving, and everything that the page shows |

## Choices where the brief is silent

- An opening leads to the same world from either side.
- The high openings can't be reached on foot, so a click carries you along the line of sight through the air. A line that grazes a rim is nudged to one through the same openings. Every world can also be reached on foot.
- A walker is stopped just when their eye would go into a rim as it's drawn, which is a tube 48 cm thick. They halt within 5 cm of it, since sliding round it would change their line. A line that clears every rim is never stopped, and one that goes more than 2 mm into a rim always is. Plants stop nobody, and the garden's edge, 30 m out, turns a walker aside.
- A world counts as visited even if you only pass through it between two openings. Every crossing counts toward the score, including those of Go and Retrace.
- Stepping straight back rubs out the trail's last crossing, and coming home clears it.
- The notebook and the world that you're in are saved in the browser, and shared by its tabs. A reload puts you back on the path in that world.
- If your device asks for reduced motion, the weather stands still and a glide becomes a cut.

## The code

- site/src/rules/ has no vars or views. `worlds`, `laws` and `notebook` have the claims. `hoops`, `camera` and `panes` have the geometry, and `walking`, `pilot` and `flight` have the movement.
- site/src/art/ paints. Every world has the same `layout`, and `plantings` says what fills it.
- site/src/ has the state (`journey`, `wanderer` and `keys`) and the views.

The page uses Stet's look, dialog, tabs, toasts, tooltips and extra/gestures. It leaves out widgets/shortcuts, which hears presses while walking needs held keys, and extra/data_table, since the routes are a short list of cards with nothing to sort. The label over a view isn't a tooltip, because it follows a point on the canvas and not an element.
