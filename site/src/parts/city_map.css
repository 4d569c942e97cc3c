.map {
  display: block;
  width: 100%;
  border-radius: calc(var(--radius) * 1.5);
  background: var(--sea);
  user-select: none;
}

.land { fill: var(--land); stroke: var(--shore); stroke-width: 5; stroke-linejoin: round }
.park { fill: var(--park) }
.water { fill: #5c8794; font: italic 20px var(--font-heading); letter-spacing: .12em; text-anchor: middle }

.track { fill: none; stroke: var(--line); stroke-width: 6; stroke-linecap: round; transition: opacity .3s, stroke-width .3s }
.has-route .track { opacity: .28; stroke-width: 5 }
.has-route .ridden { opacity: 1; stroke-width: 9 }

.station circle { fill: #f4f5f6; stroke: #7b838b; stroke-width: 2 }
.visited circle { stroke: var(--foreground); stroke-width: 3 }
.station text { dominant-baseline: central }
.station-mark { fill: #b81f12; font-family: var(--font-paint); font-weight: 800; text-anchor: middle }

.station-name {
  fill: var(--muted-foreground);
  font-size: 16px;
  paint-order: stroke;
  stroke: var(--land);
  stroke-width: 4;
  stroke-linejoin: round;
}

.visited .station-name { fill: var(--foreground); font-weight: 700 }

.marker circle { fill: none; stroke: #e9b000; stroke-width: 5 }

@media (prefers-reduced-motion: no-preference) {
  .marker { transition: translate .7s ease-in-out }
}
