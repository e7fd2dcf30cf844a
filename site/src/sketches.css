.sketches {
  container-type: inline-size;
  display: grid;
  grid-template-columns: repeat(3, minmax(0, 1fr));
  gap: clamp(6px, 1vw, 14px);
}

.sketch {
  display: grid;
  gap: 0;
  align-content: start;
  padding: 7px 8px;
  border-radius: 3px 9px 4px 7px;
  background: radial-gradient(ellipse at 40% 35%, #f8eed7 45%, #e2cfa4);
  color: var(--sepia);
  cursor: pointer;
  filter: brightness(0.88);
  rotate: -0.7deg;
  transition: filter 0.25s, rotate 0.25s;
}

.sketch:nth-child(2) { rotate: 0.8deg; }
.sketch:hover { filter: brightness(0.96); }
.sketch[aria-pressed="true"] { box-shadow: 0 0 0 3px var(--gold); filter: none; rotate: 0deg; }

.heading { display: flex; align-items: baseline; justify-content: space-between; padding: 0 3px; }
strong { font: italic 600 1.1rem var(--font-heading); }
.score { font-size: 0.72rem; }
.failing { color: #a81d14; font-weight: 700; }
.complete { color: #1f5e39; font-weight: 700; }

.sheet { position: relative; }

.labels {
  position: absolute;
  inset: 0;
  width: 100%;
  height: 100%;
  fill: var(--sepia);
  font: 600 13px var(--font-sans);
  text-anchor: middle;
  dominant-baseline: central;
}

.caption {
  font: italic 0.88rem / 1.2 var(--font-heading);
  text-align: center;
  white-space: normal;
}

@container (width < 32.75rem) {
  .heading { flex-direction: column; align-items: center; }
}

/* The labels shrink with the sketch, and would be under 9 pixels high. */
@container (width < 492px) {
  .labels { display: none; }
}

@media (width < 34rem) {
  .sketch { padding: 5px 3px; }
  .caption { font-size: 0.75rem; }
}
