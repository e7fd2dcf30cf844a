.stage { position: relative; overflow: hidden; border-radius: 14px; background: var(--panel); }

.legend, .time {
  position: absolute;
  bottom: 8px;
  margin: 0;
  padding: 4px 9px;
  border-radius: 8px;
  background: #14162bc0;
  color: var(--paper);
  font-size: 0.75rem;
  pointer-events: none;
}

.legend { left: 8px; list-style: none; }
.time { right: 8px; font: italic 1rem var(--font-heading); }

li { margin: 0; }

li::before {
  content: "";
  display: inline-block;
  width: 0.8em;
  height: 0.8em;
  margin-right: 0.5em;
  background: #aaa099;
}

.sunny::before { background: var(--gold); }
.shaded::before { background: #5f68a6; }

/* stage.stet sets --thumb here. */
.sun { position: relative; }

input {
  position: relative;
  z-index: 1;
  display: block;
  width: 100%;
  height: 28px;
  min-height: 0;
  margin: 0;
  overflow: visible;
  appearance: none;
  background: linear-gradient(90deg, #4b4a8c, #f6c9a4 17%, #9fd2f5 50%, #ffa865 83%, #473473) center / 100% 8px no-repeat;
}

input::-webkit-slider-runnable-track { height: var(--thumb); background: none; }
input::-moz-range-track { background: none; }

input::-webkit-slider-thumb {
  width: var(--thumb);
  height: var(--thumb);
  margin: 0;
  border: 2px solid #fff6d8;
  border-radius: 50%;
  appearance: none;
  background: var(--gold);
  box-shadow: 0 0 12px 3px #ffc85799;
}

input::-moz-range-thumb {
  box-sizing: border-box;
  width: var(--thumb);
  height: var(--thumb);
  border: 2px solid #fff6d8;
  border-radius: 50%;
  background: var(--gold);
}

.notch {
  position: absolute;
  top: 18px;
  left: calc(var(--thumb) / 2 + (100% - var(--thumb)) * var(--share) - 1px);
  width: 2px;
  height: 20px;
  background: #f3e7cc80;
}

@media (width < 34rem) {
  .legend { top: 8px; bottom: auto; display: flex; gap: 8px; padding: 3px 6px; font-size: 0.65rem; }
  .time { padding-block: 2px; font-size: 0.85rem; }
}
