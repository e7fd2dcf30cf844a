.levels { background: var(--panel); }
.levels [aria-pressed="true"] { background: #3a4070; color: var(--paper); }
.levels button { flex-direction: column; justify-content: center; gap: 0; padding-block: 0; }
.name { display: flex; align-items: center; gap: 6px; line-height: 1.15; }
.unaided { color: var(--gold); font-size: 0.66rem; line-height: 1.1; }

.wins {
  padding: 0 5px;
  border-radius: 9px;
  background: var(--gold);
  color: var(--night);
  font-size: 0.7rem;
  font-weight: 700;
}

.stepper { display: flex; align-items: center; }

.town-number {
  min-width: 3.2rem;
  color: var(--paper);
  font: italic 1.1rem var(--font-heading);
  text-align: center;
}

@media (width < 34rem) {
  .levels button { padding-inline: 7px; font-size: 0.8rem; }
}
