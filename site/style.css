@import "stet/look";

@palette { color: #b8321a; gray: warm }

:root {
  --font-heading: "Iowan Old Style", "Palatino Linotype", Georgia, "Liberation Serif", serif;
  --font-paint: "Arial Rounded MT Bold", ui-rounded, "Trebuchet MS", system-ui, sans-serif;
  --highlight: light-dark(#ffe27a, #5c4a00);
  --paper: light-dark(#fbf6ec, #231f1b);
}

h1 { font-size: 2rem }
h2 { font-size: 1.3rem }

.brand { font-family: var(--font-heading); font-size: 1.25rem }

.paint-red { --paint: light-dark(#b81f12, #ff8f80) }
.paint-blue { --paint: light-dark(#174ea6, #8ab8ff) }
.paint-green { --paint: light-dark(#11692f, #6fd191) }
.paint-black { --paint: light-dark(#25211e, #ece6df) }

.line-1 { --line: #d9482b }
.line-2 { --line: #2f6fc9 }
.line-3 { --line: #8a56c2 }
.line-4 { --line: #1f9a8f }
.line-5 { --line: #e08a00 }
.line-6 { --line: #c2417f }
