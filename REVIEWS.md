# Reviews

## 2027-01-08, at 6edfd09

One small bug, and nothing that loses a notebook or miscounts.

**Tried,** on the built page in headless Chromium:

- About 2,700 random steps in two tabs, against a model written apart from the code: the crossing buttons, clicks on views, Go, Retrace, swaps, taking back and reloads. With the mouse on whole pixels, the garden, counts, trail, cards and the button's being on or off always agreed, and the drawings followed their words.
- Two whole muddles by the hints, at 390 by 800. Each took its perfect count. The eight buttons stayed on the first screen, and did with five-digit counts and four messages too.
- Taking back after walking, after Esc in a route, four times in a row, and with storage full. A reload in the middle of a glide.
- A save from before the keepsakes, one cut short, and ones with a doubled keepsake or garden, or an impossible count or best.

No real phone, screen reader or other browser was tried.

### Bug: at the edge of a view, a click can go to another garden than its label names

- **Input:** a first visit in a window of 1280 by 800, at two device pixels to each of the page's, where a mouse can rest on half pixels. Rest it at (580.5, 420.5), on the Ruby rim, and click without moving. I sent the mouse's events through Chromium's debugging protocol.
- **Right answer:** Toadstools, in 2 crossings. The label says "Toadstools", by high Azure and low Gold, and SPEC.md says that the world that's seen is always the one that's reached.
- **What it did:** went to The Moon, in 3 crossings.
- At (240.5, 420.5) the label says Lantern Night, and the click goes to The Dunes. At (449.5, 420.5) and (460.5, 420.5) the garden is right, but the crossings aren't the label's. I found those four along 630 pixels of one row. Three random games with the mouse between pixels each parted from the model, and the same three on whole pixels didn't, in 386 clicks on views.

### For the owner to decide

README.md allows each of these. The first three come from taking back a crossing after a swap, which is its open question.

1. **A best of "0 over perfect" can be had after any number of mistakes.** Take the sled, and waste ten crossings on low Gold. Then carry each keepsake straight to its garden, and after each return take the crossing back if that brings the next one nearer. With five presses I finished on "30 crossings, perfect is 30", and the best was 0 over perfect. A best never gets worse, so that one stays for good.
2. **The notebook forgets a garden whose keepsake you've returned.** Take the sled, cross low Ruby, swap and take it back. It says "1 of 16 gardens", "1 of 16 returned" and 0 crossings, and the map has a star on a "?". The game in 1 ended with all sixteen returned and "13 of 16 gardens".
3. **After a swap, the button is on or off for a reason that the player can't see.** Take the sled, cross low Ruby and swap, and it's on. Cross low Azure and swap, and it's off. It's off too after a stray click to The Moon, if you take the rake. The ticket lists no such case, and only the Guide explains it.
4. **Three in a row isn't a limit on how far back you can go.** Make seven crossings and take back three. Make one more, and you can take back three again, which leaves two.
