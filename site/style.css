@import "stet/look";

/* The build works out the page's colors from this one. `stet doc PAGE-PARTS.look` has the other settings, and the classes. */
@palette { color: #6d44c0; gray: warm }

:root {
  --radius: 14px;
  --font-size: 16px;
  --font-sans: ui-rounded, "Nunito", "Quicksand", "Trebuchet MS", system-ui, sans-serif;
  --font-heading: var(--font-sans);

  /* The paper that sums are written on, and the pens that write and mark them. */
  --paper: light-dark(#fffaf0, #26212e);
  --paper-line: light-dark(#eadfc8, #433a52);
  --borrow: light-dark(#b4500b, #ffb267);
  --wrong: light-dark(#bd2438, #ff97a3);
  --wrong-wash: light-dark(#ffe3e4, #52242d);
  --right: light-dark(#1b7440, #7fdba0);
  --right-wash: light-dark(#e0f6e5, #1d3d2a);
  --highlight: light-dark(#ffefb3, #4d4120);

  --sky: linear-gradient(light-dark(#dbe8ff, #23264a), light-dark(#f9e9ff, #3a2a52));
  --grass: light-dark(#d5eecb, #25402f);
}

h1, h2, h3 { font-weight: 700 }

/* Any of these may hold a name or a title with no spaces in it. */
h1, h2, p, label, button.big { overflow-wrap: anywhere }

/* A namesake's address is never cut short, since any part of it may be what tells them apart. */
.email { display: block; font-weight: 400; white-space: normal; overflow-wrap: anywhere }
td .email { min-width: 11rem; max-width: 18rem }

button.big { min-height: 3rem; padding-inline: 1.5rem; font-size: 1.1rem }

.sign-in { width: 100%; max-width: 24rem; margin-inline: auto }
.curtained { visibility: hidden }

/* Stet's notices may quote what was typed. It draws them after the layout, or in an open dialog. */
.curtained ~ #notices, :has(> .curtained) ~ #notices, .sign-in-again #notices { display: none }

.sign-in-again { width: 26rem; border: 0; background: none; box-shadow: none }
.sign-in-again[open] { display: grid; gap: 1rem }
.sign-in-again > .row { order: -1 }
.sign-in-again::backdrop { background: var(--background) }
.short-form { max-width: 28rem }
.account { display: flex; align-items: center; gap: 0.5rem; color: inherit; text-decoration: none }
.account .wide-only { max-width: 10rem; overflow: hidden; text-overflow: ellipsis; white-space: nowrap }

/* A tutor's four links are in the top bar from 48rem up, so their name and the icons wait for room. */
@media (48rem < width <= 66rem) { .for-tutor .account .wide-only { display: none } }
@media (48rem < width <= 54rem) { .for-tutor nav svg { display: none } }

.muddle-cards {
  display: grid;
  grid-template-columns: repeat(auto-fill, minmax(min(100%, 22rem), 1fr));
  gap: 0.75rem;
}

.muddle-cards :is(p, h3) { margin: 0 }

.lost {
  display: grid;
  justify-items: center;
  gap: 1.25rem;
  padding: 12vh 1.5rem;
  text-align: center;
}

.lost svg { width: 14rem }
