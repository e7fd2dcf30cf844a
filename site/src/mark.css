.mark {
  display: inline-block;
  flex: none;
  width: var(--size, 1em);
  height: var(--size, 1em);
  vertical-align: -0.15em;
}

.mark-sunny { border: 1.5px solid #8a5a12; border-radius: 50%; background: var(--gold); }

.mark-shaded {
  border: 1.5px solid #aab6ee;
  border-radius: 18%;
  background: repeating-linear-gradient(135deg, #232a5c 0 2.5px, #8492d8 2.5px 4px);
}

.broken { box-shadow: 0 0 0 3px var(--alarm), 0 0 10px 3px var(--alarm); }

/* A tick is drawn inside its mark, so it takes no room from a digit or a tag. */
.tick {
  display: block;
  width: 100%;
  height: 100%;
  fill: none;
  stroke: currentColor;
  stroke-width: 2;
  stroke-linecap: round;
  stroke-linejoin: round;
}

.met.mark-sunny { color: #0f4d2a; }
.met.mark-shaded { background: #232a5c; color: #a5f5c0; }
