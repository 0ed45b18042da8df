# Reviews

## 2027-01-08, at 6edfd09

One small bug, and nothing that loses a notebook or miscounts.

**Tried,** on the built page in headless Chromium:

- About 2,700 random steps in two tabs, against a model written apart from the code: the crossing buttons, clicks on views, Go, Retrace, swaps, taking back and reloads. With the mouse on whole pixels, the garden, counts, trail, cards and the button's being on or off always agreed, and the drawings followed their words.
- Two whole muddles by the hints, at 390 by 800. Each took its perfect count. The eight buttons stayed on the first screen, and did with five-digit counts and four messages too.
- Taking back after walking, after Esc in a route, four times in a row, and with storage full. A reload in the middle of a glide.
- A save from before the keepsakes, one cut short, and ones with a doubled keepsake or garden, or an impossible count or best.

No real phone, screen reader or other browser was tried.

### Bug: at the edge of a view, a click can go to another garden than its label names

- **Input:** a first visit in a window of 1280 by 800, at two device pixels to each of the page's, where a mouse can rest on half pixels. Rest it at (580.5, 420.5), on the Ruby rim, and click without moving. I sent the mouse's events through Chromium's debugging protocol.
- **Right answer:** Toadstools, in 2 crossings. The label says "Toadstools", by high Azure and low Gold, and SPEC.md says that the world that's seen is always the one that's reached.
- **What it did:** went to The Moon, in 3 crossings.
- At (240.5, 420.5) the label says Lantern Night, and the click goes to The Dunes. At (449.5, 420.5) and (460.5, 420.5) the garden is right, but the crossings aren't the label's. I found those four along 630 pixels of one row. Three random games with the mouse between pixels each parted from the model, and the same three on whole pixels didn't, in 386 clicks on views.

### For the owner to decide

README.md allows each of these. The first three come from taking back a crossing after a swap, which is its open question.

1. **A best of "0 over perfect" can be had after any number of mistakes.** Take the sled, and waste ten crossings on low Gold. Then carry each keepsake straight to its garden, and after each return take the crossing back if that brings the next one nearer. With five presses I finished on "30 crossings, perfect is 30", and the best was 0 over perfect. A best never gets worse, so that one stays for good.
2. **The notebook forgets a garden whose keepsake you've returned.** Take the sled, cross low Ruby, swap and take it back. It says "1 of 16 gardens", "1 of 16 returned" and 0 crossings, and the map has a star on a "?". The game in 1 ended with all sixteen returned and "13 of 16 gardens".
3. **After a swap, the button is on or off for a reason that the player can't see.** Take the sled, cross low Ruby and swap, and it's on. Cross low Azure and swap, and it's off. It's off too after a stray click to The Moon, if you take the rake. The ticket lists no such case, and only the Guide explains it.
4. **Three in a row isn't a limit on how far back you can go.** Make seven crossings and take back three. Make one more, and you can take back three again, which leaves two.

## 2027-01-08, at ab30d63

Two bugs in what the page shows. Neither loses a notebook or miscounts. This review looked where the one above didn't: touch screens, other window sizes, moving about with motion on, and the browser's own upsets.

**Tried,** on the released page in headless Chromium, through its debugging protocol:

- About 550 random walks, drags, scrolls, resizes, swaps, takings back and interrupted glides, with motion on. From wherever they led, 155 clicks on views, on whole pixels, each reached the label's garden in the label's number of crossings.
- In a scratch test, about 9,800 places on foot and in the middle of glides, and 22,800 views from them. A glide, a way down and a way through a random opening were always found.
- An emulated touch screen: two whole muddles, a pinch whose fingers meet, and a double tap on the last return. Windows from 320 by 256 to 2560 by 700, in dark mode.
- The Back button after another tab's crossings, storage that's refused, storage that's cleared by another tab, and a reset of the browser's graphics.
- A key let go inside a question, Enter held on the swap button, the keys once the focused button has gone, and Esc on the map.

No real phone, screen reader or other browser was tried.

### Bug: on a touch screen of 390 by 800, the three low buttons drop off the first screen

- **Input:** a first visit at 390 by 800, with a touch screen emulated, so that `(pointer: coarse)` matches as it does on a phone. Turn on Hints, take the sled, and follow the hints for 23 crossings, until it says "That's every garden. Now find your way home."
- **Right answer:** all six crossing buttons are on the first screen, as TICKET.md asks at that size.
- **What it did:** low Gold, low Ruby and low Azure run from 792 to 824 pixels down. Only their top 8 pixels show, and their names can't be read without scrolling. The high buttons have moved down to where the low ones were.
- It's the same with hints off, after a reload, and under "You made the whole round in 30 crossings." It lasted through all of the next muddle. With a mouse the row ends at 794, and fits. The ticket's case 7 fits on a touch screen too, by 2 pixels.

### Bug: after the browser resets its graphics, the notebook's drawings stay blank

- **Input:** take the sled and cross low Ruby, at 1280 by 800. Then have the browser's graphics restart, as they do after a driver's fault. I started Chromium with `--use-gl=angle --use-angle=swiftshader --enable-unsafe-swiftshader --ignore-gpu-blocklist --enable-gpu-rasterization`, and sent `Browser.crashGpuProcess`. Each canvas reported `contextlost`, and then `contextrestored`.
- **Right answer:** the anchor is drawn beside "The anchor lies here.", and the sled beside "You hold the sled". TICKET.md and README.md both say that the drawings show just the keepsakes that the words name.
- **What it did:** twelve seconds later both drawings were blank, and so was each card's picture. The sled was still blank after another crossing. A reload brings them all back.
- With reduced motion the garden itself is black as well, until you move. With motion on it comes back by itself.

### For the owner to decide

1. **Two quick taps on different buttons can make just one crossing.** On a touch screen, tap the top of low Gold, and a quarter of a second later the bottom of high Gold, 14 pixels away. The second is dropped without a word, so you end in Overgrown and not The Sketch. Taps at the buttons' middles both counted.
2. **In a small window that's wider than it's tall, the notebook crowds out the picture.** At 568 by 320, "Retrace my steps" covers the trail. At 320 by 256, which is 1280 by 1024 zoomed to 400%, there's no picture, garden's name or Retrace at all.
