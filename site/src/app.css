/* The page's layouts. Every rule that depends on the window's size is in this sheet.

   There are three ways to place the picture and the notebook. Each later one overrides those before.
   - Side by side is the default.
   - Stacked has the picture above the notebook, in an upright or a narrow window.
   - Scrolling is stacked, in a window that's short as well as narrow.

   Two more save room, whichever of those is in use.
   - Small slips are for a narrow or a short window, where they'd cover the hoops.
   - The tight notebook is for a stacked page or a short window.

   A rule for another file's element starts with `.page`, so that it outranks that file's sheet.
   screens.tests tries each side of every width and height below. */

/* Side by side. The notebook narrows to leave the picture its least width. */
:root {
  --notebook-width: 22.5rem;
  --least-picture-width: 240px;
}

.page {
  display: grid;
  grid-template:
    minmax(0, 1fr) / minmax(0, 1fr) min(var(--notebook-width), 100% - var(--least-picture-width));
  height: 100dvh;
  color: var(--ink);
}

main {
  position: relative;
  overflow: hidden;
}

.whereabouts {
  position: absolute;
  inset: 1rem auto auto 1rem;
  max-width: 15rem;
  pointer-events: none;
}

.whereabouts h2 {
  font-size: 1.5rem;
}

.whereabouts p {
  color: var(--faded-ink);
  font: italic 0.9rem/1.3 var(--font-heading);
}

.notices {
  position: absolute;
  inset: 3rem 1rem auto auto;
  max-width: min(22rem, 100% - 2rem);
}

/* Toasts keep to the picture and pile upward, clear of the pedestal and the notebook's buttons.
   They're placed in the window and not in the grid, so they work out where the picture is. They
   keep 1rem from its sides, or 8px when it's at its least. `--lift` is from its foot up to theirs,
   which clears the trail. */
:global(.toasts) {
  --lift: 5rem;
  --right: min(var(--notebook-width) + 1rem, 100vw - var(--least-picture-width) + 8px);
  --toasts-inset: auto var(--right) var(--lift) auto;

  max-width: max(100vw - var(--notebook-width) - 2 * 1rem, var(--least-picture-width) - 2 * 8px);
}

/* Stacked. Under 560 pixels, the picture's least width would leave the notebook less than 320. The
   picture's height leaves a phone's eight buttons on the first screen. */
@media (orientation: portrait), (max-width: 559px) {
  :root {
    --picture-height: 56dvh;
  }

  .page {
    grid-template: var(--picture-height) minmax(0, 1fr) / minmax(0, 1fr);
  }

  :global(.toasts) {
    --lift: 15dvh;
    --toasts-inset: auto 1rem calc(100dvh - var(--picture-height) + var(--lift)) auto;

    max-width: calc(100vw - 2 * 1rem);
  }
}

/* Scrolling. The notebook would have only a slit to scroll in, so the whole page scrolls, and the
   toasts go with the picture. */
@media (max-width: 559px) and (max-height: 420px) {
  :root {
    --picture-height: 12rem;
  }

  .page {
    grid-template-rows: var(--picture-height) auto;
    height: auto;
  }

  :global(.toasts) {
    --lift: 3.75rem;
    --toasts-inset: auto 1rem calc(100% - var(--picture-height) + var(--lift)) auto;

    position: absolute;
    max-width: calc(100% - 2 * 1rem);
  }
}

/* Small slips. The garden's name loses its motto, and each of the trail's chips shrinks to an arrow
   and a letter. */
@media (max-width: 820px), (max-height: 520px) {
  main {
    font-size: 0.8rem;
  }

  .whereabouts {
    inset: 0.5rem auto auto 0.5rem;
    max-width: none;
    padding: 0.3rem 0.7rem;
  }

  .whereabouts h2 {
    font-size: 1.1rem;
  }

  .whereabouts p {
    display: none;
  }

  .page :global(.trail) {
    bottom: 0.5rem;
    gap: 0.25rem 0.5rem;
    max-width: calc(100% - 1.2rem);
    padding: 0.35rem 0.6rem;
  }

  .page :global(.trail:has(#ahead) #behind) {
    display: none;
  }

  /* The chips take a second row, and if they've less room than this, the button goes below. */
  .page :global(:is(#behind, #ahead)) {
    flex: 1 1 12rem;
    max-width: max-content;
  }

  .page :global(.trail .crossing) {
    padding: 0 0.25rem;
    font-size: 0;
  }

  .page :global(.trail .crossing::before) {
    content: var(--arrow) var(--initial);
    font-size: 0.72rem;
  }

  .page :global(.trail button) {
    flex: none;
  }
}

/* The tight notebook. On a phone the buttons need the first screen, and a place that doesn't move.
   So the title comes after them, and so does whatever grows or shrinks in a game. */
@media (orientation: portrait), (max-width: 559px), (max-height: 520px) {
  .page :global(aside) {
    container-type: inline-size;
    gap: 0.45rem;
    padding-top: 0.6rem;
    padding-inline: clamp(0.5rem, 50% - 10rem, 1.2rem);
  }

  .page :global(:is(.tally, .satchel, .openings)) {
    order: -2;
  }

  .page :global(:is(.advice, .encore)) {
    order: -1;
  }

  .page :global(aside > header) {
    margin-top: 0.8rem;
  }

  /* A long count takes two lines beside the button, and no more height. */
  .page :global(.tally) {
    grid-template-columns: max-content 1fr auto;
  }

  .page :global(.tally span) {
    grid-area: 1 / 2 / 3;
    align-self: center;
    line-height: 1.1;
    text-align: end;
  }

  .page :global(.tally progress) {
    grid-column: 1;
    width: 0;
    min-width: 100%;
  }

  .page :global(.satchel) {
    row-gap: 0;
    padding: 0;
    border: 0;
  }

  .page :global(#swap) {
    margin-top: 0.2rem;
  }

  /* In a narrow notebook the words shrink, and take no more lines. */
  .page :global(:is(.tally, .openings p)) {
    font-size: min(1em, 4.6cqi);
  }

  .page :global(.score) {
    font-size: min(1em, 4.4cqi);
  }

  .page :global(:is(#lying, #held)) {
    font-size: min(0.8rem, 3.8cqi);
  }
}
