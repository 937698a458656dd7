@import "stet/look";

/* An editor's blue pencil, on warm paper. */
@palette { color: #27508f; gray: warm }

:root {
  --font-prose: Charter, "Iowan Old Style", "Sitka Text", Georgia, "Liberation Serif", serif;
  --font-heading: var(--font-prose);
  --font-size: 15px;
  --radius: 6px;
  --background: light-dark(#fbf9f4, #151311);
  --avoid: light-dark(#a52a1d, #ff9d8f);
  --avoid-wash: light-dark(#fde3d9, #55261f);
  --prefer: light-dark(#17623a, #86dba6);
  --prefer-wash: light-dark(#dff3e3, #173a26);
  --waiting: light-dark(#7a4e00, #f2c261);
  --waiting-wash: light-dark(#fdf0c8, #453510);
  --protected-wash: light-dark(#e4edfb, #1e2f4b);
}

h1 { font-size: 1.9rem }
h2 { font-family: var(--font-prose); font-size: 1.25rem }
.brand { font: 600 1.15rem var(--font-prose); white-space: nowrap }
nav .count { color: var(--primary-foreground); background: var(--primary); border-radius: 1rem }
.own-name { max-width: 8rem; overflow: hidden; text-overflow: ellipsis }

/* An editor has six links, which have to fit a tablet's bar and a phone's. */
@media (48rem < width < 78rem) {
  .own-name, .shell nav svg { display: none }
}

@media (48rem < width < 60rem) {
  .brand span { position: absolute; clip-path: inset(50%) }
}

@media (width < 28rem) {
  .shell nav a { font-size: 0.625rem }
}

/* The three kinds of marked text look the same on every screen. */
del { color: var(--avoid); text-decoration-thickness: 1px }
ins { color: var(--prefer); background: var(--prefer-wash); text-decoration: none; border-radius: 2px }
.protected { background: var(--protected-wash); border-bottom: 2px dotted var(--primary-text) }

.sign-in { width: 100%; max-width: 24rem; margin-inline: auto }
.signed-out { visibility: hidden }
.sign-in-again { width: 26rem; border: 0; background: none; box-shadow: none }
.sign-in-again[open] { display: grid; gap: 1rem }
.sign-in-again > .row { order: -1 }
.sign-in-again::backdrop { background: var(--background) }
fieldset[name=code] { display: contents }

.wording { font: 1.1rem var(--font-prose); overflow-wrap: anywhere }
.wording.avoid { color: var(--avoid) }
.wording.prefer { color: var(--prefer); font-weight: 600 }
td .wording, .reason { white-space: pre-line; overflow-wrap: anywhere }

/* A table's cell doesn't wrap, which would leave no place to break between two wordings. */
.wordings { white-space: normal }

dialog.roomy { width: 38rem }
main.reading { max-width: 54rem }
.row-buttons { display: flex; justify-content: end; gap: 0.25rem; margin-block: -0.35rem }
.row-buttons button { margin: 0 }
