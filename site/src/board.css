.board {
  grid-area: board;
  display: grid;
  grid-template-columns: 1rem repeat(var(--side), minmax(0, 1fr));
  grid-template-rows: 1rem;
  gap: 4px;
  align-content: start;
}

.axis { place-self: center; color: var(--muted-foreground); font-size: 0.75rem; }

.cell {
  --foot: 0px;
  container-type: inline-size;
  position: relative;
  display: grid;
  place-items: center;
  width: 100%;
  aspect-ratio: 1;
  /* However narrow a plot gets, its marks and tag fit above and below its digits. */
  min-height: calc(2.75rem + var(--foot));
  padding: 0 0 var(--foot);
  border-radius: 6px;
  background: #2c3152;
  color: var(--paper);
  cursor: pointer;
  transition: background-color 0.2s;
}

/* At these widths a city's plan is under 20rem across, and a tag has no room between two marks, so
   it gets a strip below them. A container query would make each move's layout five times slower. */
@media (width < 22.5rem), (34rem <= width < 38rem), (62rem <= width < 72rem) {
  .city .cell { --foot: 0.8rem; }
}

.cell:hover { filter: brightness(1.12); }
.cell.untouched { color: #9da3c9; }
.cell.settled { background: var(--paper); color: var(--sepia); }
.cell.given { background: #76634f; color: #fff8e8; }
.cell.crossed { box-shadow: inset 0 0 0 2px #ffc85780; }
.cell[aria-pressed="true"] { box-shadow: 0 0 0 3px var(--gold), inset 0 0 0 2px var(--night); }
.cell:focus-visible { outline: 2px solid white; outline-offset: 3px; z-index: 1; }

.height { font: 600 clamp(0.7rem, 25cqw, 1.6rem) / 1 var(--font-heading); white-space: nowrap; }
.untouched .height { font-weight: 400; }
.settled .height { font-size: 42cqw; }

.margin {
  position: absolute;
  bottom: 0;
  padding: 1px 2px;
  border-radius: 4px 4px 0 0;
  background: var(--gold);
  color: var(--night);
  font: 700 clamp(0.6rem, 17cqw, 0.85rem) / 1.1 var(--font-sans);
}

.margin-shaded { background: #aab6ee; }

/* --across and --down run from -12 to 12. */
.pin {
  --size: clamp(11px, 25cqw, 24px);
  --reach: calc(50% - var(--size) / 2 - 3cqw);
  position: absolute;
  left: calc(50% + var(--reach) * var(--across) / 12);
  top: calc(50% - var(--foot) / 2 + (var(--reach) - var(--foot) / 2) * var(--down) / 12);
  translate: -50% -50%;
  scale: 0.62;
  transition: scale 0.2s;
}

.pin.ticked { scale: 0.8; }
.pin.current { scale: 1; }
