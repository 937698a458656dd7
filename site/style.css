@import "stet/look";

/* An editor's blue pencil, on warm paper. */
@palette { color: #27508f; gray: warm }

:root {
  --font-prose: Charter, "Iowan Old Style", "Sitka Text", Georgia, "Liberation Serif", serif;
  --font-heading: var(--font-prose);
  --font-size: 15px;
  --radius: 6px;
  --desk: light-dark(#faf7f1, #171513);
  --avoid: light-dark(#a52a1d, #ff9d8f);
  --avoid-wash: light-dark(#fde3d9, #55261f);
  --prefer: light-dark(#17623a, #86dba6);
  --prefer-wash: light-dark(#dff3e3, #173a26);
  --protected-wash: light-dark(#e4edfb, #1e2f4b);
}

body { background: var(--desk) }
h1 { font-size: 1.9rem }
.brand { font: 600 1.15rem var(--font-prose) }

/* The three kinds of marked text look the same on every screen. */
del { color: var(--avoid); text-decoration-thickness: 1px }
ins { color: var(--prefer); background: var(--prefer-wash); text-decoration: none; border-radius: 2px }
.protected { background: var(--protected-wash); border-bottom: 2px dotted var(--primary-text) }

.sign-in { width: 100%; max-width: 24rem; margin-inline: auto }
.signed-out { visibility: hidden }
.sign-in-again { width: 26rem; border: 0; background: none; box-shadow: none }
.sign-in-again[open] { display: grid; gap: 1rem }
.sign-in-again > .row { order: -1 }
.sign-in-again::backdrop { background: var(--background) }
fieldset[name=code] { display: contents }

.wording { font: 1.1rem var(--font-prose); overflow-wrap: anywhere }
.wording.avoid { color: var(--avoid) }
.wording.prefer { color: var(--prefer); font-weight: 600 }
td .wording, .reason { white-space: pre-line; overflow-wrap: anywhere }
dialog.roomy { width: 38rem }
main.reading { max-width: 54rem }
