@import "stet/look";

@palette { color: #b8321a; gray: warm }

:root {
  --font-heading: "Iowan Old Style", "Palatino Linotype", Georgia, "Liberation Serif", serif;
  --font-paint: "Arial Rounded MT Bold", ui-rounded, "Trebuchet MS", system-ui, sans-serif;
  --highlight: light-dark(#ffe27a, #5c4a00);
  --red-paint: light-dark(#b81f12, #ff8f80);
  --blue-paint: light-dark(#174ea6, #8ab8ff);
  --green-paint: light-dark(#11692f, #6fd191);
  --black-paint: light-dark(#25211e, #ece6df);
  --sea: light-dark(#d7e9ee, #16262c);
  --shore: light-dark(#b9d5dd, #24404a);
  --land: light-dark(#fbf3e1, #2b2620);
  --park: light-dark(#e3ebcb, #28301f);
}

h1 { font-size: 2rem }
h2 { font-family: var(--font-heading); font-size: 1.4rem }
h2 a:not(:hover) { color: inherit; text-decoration: none }

.brand { font-family: var(--font-heading); font-size: 1.25rem }

.paint-red { --paint: var(--red-paint) }
.paint-blue { --paint: var(--blue-paint) }
.paint-green { --paint: var(--green-paint) }
.paint-black { --paint: var(--black-paint) }

.line-1 { --line: #d9482b }
.line-2 { --line: #2f6fc9 }
.line-3 { --line: #8a56c2 }
.line-4 { --line: #1f9a8f }
.line-5 { --line: #e08a00 }
.line-6 { --line: #c2417f }

.cards {
  display: grid;
  grid-template-columns: repeat(auto-fill, minmax(min(19rem, 100%), 1fr));
  gap: 1rem;
  padding: 0;
  outline: none;
  list-style: none;
}

.cards > li { margin: 0; break-inside: avoid }
.cards > .card { display: flex; flex-direction: column; gap: .75rem }
.cards > .add { display: grid; place-items: center; min-height: 8rem; padding: 1rem; border: 1px dashed var(--border); border-radius: var(--radius) }
.cards h2 { margin: 0; font-size: 1.3rem }

.beside-map { display: grid; grid-template-columns: minmax(0, 1fr) minmax(0, 1fr); gap: 2rem; align-items: start }

@media (max-width: 60rem) {
  .beside-map { grid-template-columns: minmax(0, 1fr) }
}

.pair { display: grid; grid-template-columns: 1fr 1fr; gap: 1rem }

nav .badge { margin-inline-start: auto }

@media print {
  .no-print, .history { display: none }
  * { print-color-adjust: exact }
}
