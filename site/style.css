@import "stet/look";

@palette { color: #3f6b3a; gray: warm }

:root {
  --font-heading: "Iowan Old Style", "Palatino Linotype", Palatino, Georgia, serif;
  --paper: #f8f2e2;
  --ink: #33291c;
  --faded-ink: #6c5e48;
  --rule: #ded2b6;
}

body {
  color: var(--ink);
  background: var(--paper);
}

h1, h2, h3 {
  font-family: var(--font-heading);
}

dialog {
  background: var(--paper);
}

button.small {
  border: 1px solid #c9ba95;
  color: var(--ink);
  background: #fffdf6;
}

button.small:hover:enabled:not([aria-disabled=true]) {
  background: #f0e6cb;
}

/* A slip of paper that lies over the picture. */
.slip {
  padding: 0.6rem 0.9rem;
  border-radius: 0.7rem;
  background: rgb(250 245 231 / 0.94);
  box-shadow: 0 2px 12px rgb(0 0 0 / 0.22);
}

.hoop-gold { --hoop: #9c6a00; --initial: "G" }
.hoop-ruby { --hoop: #c92746; --initial: "R" }
.hoop-azure { --hoop: #2168d0; --initial: "A" }
.half-low { --arrow: "↓" }
.half-high { --arrow: "↑" }

.route {
  display: flex;
  flex-wrap: wrap;
  gap: 3px;
}

.crossing {
  padding: 0 0.45rem;
  border: 1.5px solid var(--hoop);
  border-radius: 1rem;
  color: white;
  background: var(--hoop);
  font: 600 0.72rem/1.5 var(--font-sans);
  white-space: nowrap;
}

.half-high {
  border-style: dashed;
  color: var(--hoop);
  background: white;
}

.postcard {
  display: block;
  width: 100%;
  border: 2px solid white;
  border-radius: 4px;
  box-shadow: 0 1px 3px rgb(0 0 0 / 0.3);
}
