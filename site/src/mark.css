.mark {
  display: inline-block;
  flex: none;
  width: var(--size, 1em);
  height: var(--size, 1em);
  vertical-align: -0.15em;
}

.mark-sunny { border: 1.5px solid #8a5a12; border-radius: 50%; background: var(--gold); }

.mark-shaded {
  border: 1.5px solid #aab6ee;
  border-radius: 18%;
  background: repeating-linear-gradient(135deg, #232a5c 0 2.5px, #8492d8 2.5px 4px);
}

.broken { box-shadow: 0 0 0 3px var(--alarm), 0 0 10px 3px var(--alarm); }
