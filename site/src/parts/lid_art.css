/* Steel is the same in a dark room, so a lid's paints don't follow the theme. */
.lid {
  --red-paint: #b81f12;
  --blue-paint: #174ea6;
  --green-paint: #11692f;
  --black-paint: #25211e;
  display: block;
  flex: none;
  width: var(--lid-size, 7rem);
  max-width: 100%;
  height: auto;
  border-radius: 50%;
  background:
    radial-gradient(circle, #fff9 0 40%, #fff0 70%),
    conic-gradient(from 20deg, #f7f8f9, #c3c9cf, #eef0f2, #b9c0c7, #f7f8f9, #c8cdd3, #eef0f2, #b9c0c7, #f7f8f9);
  box-shadow: inset 0 0 0 1px #8b939b, inset 0 0 0 3px #fffa, 0 2px 0 #7b838b, 0 5px 10px #0003;
}

.groove { fill: none; stroke: #8b939b; stroke-width: 1 }
.shine { fill: none; stroke: #fffc; stroke-width: 1 }
.stroke { fill: none; stroke: #33302e; stroke-width: 1.2; stroke-linecap: round; opacity: .55 }

.lid g { transition: opacity .25s }
.lid text { fill: var(--paint); font-family: var(--font-paint); font-weight: 800; text-anchor: middle; dominant-baseline: central }
.lid ellipse { fill: #ffe27a; stroke: #ffe27a; stroke-width: .8 }
.has-lit g:not(.lit) { opacity: .4 }

.code { font-family: var(--font-paint); white-space: normal }
/* An Urdu mark would otherwise change places with the one after it. */
.code b { color: var(--paint); unicode-bidi: isolate; white-space: nowrap }
.code i { margin-inline: .08em; color: var(--muted-foreground); font-style: normal }
.code .lit { padding-inline: .2em; border-radius: .25em; background: var(--highlight) }

/* Where even a usual code would break, it reads best if it does so at the slash. */
@container code (max-width: 11em) {
  .slash::after { content: "\A"; white-space: pre }
}

.mark {
  display: inline-block;
  flex: none;
  min-width: 2.3em;
  padding: .05em .35em;
  border-radius: 1em;
  background: color-mix(in srgb, var(--paint) 12%, transparent);
  color: var(--paint);
  font-family: var(--font-paint);
  text-align: center;
  white-space: nowrap;
}
