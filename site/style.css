@import "stet/look";

@palette { color: #8c231c; gray: warm }

/* The book is printed in black and red, and the chef writes in it in blue. */
:root {
  --paper: #f7eed9;
  --ink: #2e2319;
  --faded: #6b5a44;
  --rule: #bda985;
  --red: #8c231c;
  --pen: #1f3f7a;
  --cloth: #5d1b17;
  --stock: #5f7035;
  --radius: 3px;
  --font-size: 1.09rem;
  --font-sans: "Iowan Old Style", "Palatino Linotype", Palatino, "Book Antiqua", Georgia,
    "Liberation Serif", serif;
  --font-heading: var(--font-sans);
  --label: 600 .78rem/1.4 var(--font-sans);
}

/* The book lies on a butcher's apron. */
body {
  background:
    radial-gradient(ellipse at 50% 30%, #0000 30%, #0007),
    repeating-linear-gradient(90deg, #1e2a3d 0 34px, #39465b 34px 37px);
  min-height: 100dvh;
  color: var(--ink);
}

main { max-width: 78rem; margin: 0 auto; padding: 1.25rem 1.5rem 2rem; background: none; color: var(--ink) }

/* The binding and the paper */

.book {
  position: relative;
  display: grid;
  grid-template-columns: minmax(0, 1fr) minmax(0, 1fr);
  min-height: min(46rem, 100dvh - 6rem);
  padding: .6rem 1.1rem .8rem;
  border-radius: 10px;
  background: var(--cloth);
  box-shadow: 0 1.2rem 2.5rem #000a, inset 0 0 0 1px #fff2;
}

.leaf { display: flex; flex-direction: column; gap: 1.15rem; padding: 2rem clamp(1.4rem, 3.4vw, 3rem) }

/* Each leaf darkens towards the spine. One has the ring of a mug, and the other some gravy. */
.leaf.left {
  border-radius: 4px 12px 10px 4px / 4px 5px 4px 4px;
  background:
    linear-gradient(270deg, #5a3c1455, #5a3c1414 1.1rem, #0000 4rem),
    radial-gradient(circle at 86% 93%, #0000 49px, #8a5a1c17 51px 55px, #0000 57px),
    radial-gradient(circle at 85.2% 93.6%, #8a5a1c08 50px, #8a5a1c12 52px, #0000 55px),
    var(--paper);
  box-shadow: inset 0 0 3.5rem #a87a2e2b, -2px 1px #cdbb96, -4px 2px #eee2c6, -6px 3px #bfab84;
}

.leaf.right {
  border-radius: 12px 4px 4px 10px / 5px 4px 4px 4px;
  background:
    linear-gradient(90deg, #5a3c1444, #5a3c1410 1rem, #0000 3.5rem),
    radial-gradient(15px 12px at 94% 4%, #8a5a1c17 75%, #8a5a1c2b 90%, #0000),
    radial-gradient(5px 6px at 97% 7.2%, #8a5a1c2b 80%, #0000),
    radial-gradient(3px 3px at 90.5% 2.4%, #8a5a1c2b 80%, #0000),
    var(--paper);
  box-shadow: inset 0 0 3.5rem #a87a2e2b, 2px 1px #cdbb96, 4px 2px #eee2c6, 6px 3px #bfab84;
}

.loose-sheet {
  --background: #fffaf0;
  --card: #fffaf0;
  --border: #d9cbae;
  position: relative;
  display: grid;
  grid-template-columns: minmax(0, 1fr);
  gap: .8rem;
  max-width: 62rem;
  margin: 2rem auto 0;
  padding: 1.6rem clamp(1rem, 3vw, 2.2rem);
  outline: 0;
  background: var(--background);
  box-shadow: 0 .6rem 1.6rem #000a;
}

.loose-sheet h2 { font-size: 1.7rem }
.loose-sheet :is(table, tr, th, td) { background: var(--background) }
.loose-sheet .sentence { white-space: normal }

/* The tabs stand up from the top of the book. */
.thumb-index { display: flex; flex: none; align-items: end; gap: 3px; border: 0; box-shadow: none; overflow: visible }

.thumb-index [role=tab] {
  height: 2.35rem;
  margin: 0;
  padding: 0 .9rem;
  border: 0;
  border-radius: 7px 7px 0 0;
  background: #d8c7a2;
  box-shadow: inset 0 -5px 6px -4px #0007;
  font-size: 1rem;
  color: var(--ink);
}

.thumb-index [role=tab][aria-selected=true] { height: 2.7rem; background: var(--paper); font-weight: 700; color: var(--red) }
.thumb-index [role=tab]:is(:disabled, [aria-disabled=true]) { background: #435067; color: #b6bdc9; opacity: 1 }
.leaf:focus-visible { outline: 0 }

/* The type */

h1, h2, h3, p, figure { margin: 0 }
h1, h2 { font-weight: 400; letter-spacing: -.01em }
h1:focus { outline: 0 }
h3, .kicker { font: var(--label); letter-spacing: .18em; text-transform: uppercase; color: var(--red) }
.chapter { font-size: clamp(2rem, 3.4vw, 2.7rem); line-height: 1.1 }
.lede { font-size: 1.2rem; font-style: italic; line-height: 1.4; color: var(--faded) }
.aside { font-size: .95rem; font-style: italic; line-height: 1.35; color: var(--faded) }
.caveat { font-style: italic; line-height: 1.35; color: var(--red) }
.jotting { font-size: 1.15rem; font-style: italic; line-height: 1.35; color: var(--pen); rotate: -.6deg }
.leaf > header { padding-bottom: .7rem; border-bottom: 4px double var(--rule) }

/* Forms have large targets, for wet hands. */

form { display: grid; gap: 1rem; max-width: none; margin: 0 }
form > footer { display: flex; flex-wrap: wrap; justify-content: start; gap: .6rem; margin: 0; padding: 0; border: 0 }
.pair { display: grid; grid-template-columns: 1fr 1fr; gap: 1rem 1.6rem }

button { font-family: inherit }
button.primary, button.outlined { min-height: 2.8rem; padding-inline: 1.2rem; font-size: 1.05rem }
button.outlined { border: 1px solid var(--red); background: none; box-shadow: none; color: var(--red) }
button.outlined:hover { background: #8c231c14 }

dialog, .toast { border: 1px solid var(--rule); background: var(--paper); color: var(--ink) }
dialog h2 { margin-bottom: .4rem; font-size: 1.6rem; overflow-wrap: anywhere }

/* On a narrow screen, the leaves follow one another down the page. */
@media screen and (width < 56rem) {
  main { max-width: 40rem; padding: .6rem .4rem 1.5rem }
  .book { grid-template-columns: minmax(0, 1fr); min-height: 0; padding: 0; border: .4rem solid var(--cloth) }
  .book { background: var(--paper); box-shadow: inset 0 0 2.5rem #a87a2e33 }
  .leaf { padding: 1.4rem 1.1rem }
  .leaf.left, .leaf.right { background: none; box-shadow: none }
  .thumb-index { order: 1; width: 100%; gap: 2px }
  .thumb-index [role=tab] { flex: auto; justify-content: center; padding: 0; font-size: .88rem }
  .pair { column-gap: 1rem }
}

@media (prefers-reduced-motion: reduce), print {
  * { animation: none !important; transition: none !important }
}

@media print {
  :root { font-size: 11px }
  body { min-height: 0; background: none }
  main { padding: 0; print-color-adjust: exact }
  .book { min-height: 0; padding: 0 }
  .leaf, .loose-sheet { padding-block: .8rem }
  .book, .leaf.left, .leaf.right, .loose-sheet { background: none; box-shadow: none }
  .loose-sheet { --background: #fff; --card: #fff; margin-top: 0; break-inside: avoid }
  .screen-only { display: none !important }
}
