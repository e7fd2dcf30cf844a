.guide {
  display: flex;
  flex: 1;
  flex-wrap: wrap;
  align-items: center;
  align-content: center;
  gap: 10px 16px;
  padding: 10px 16px;
  border-radius: 10px;
  outline: none;
  background: var(--night);
}

.won {
  background: linear-gradient(110deg, #56401f, #352748);
  box-shadow: inset 0 0 0 1px #ffc85780;
}

.message { flex: 1 1 16rem; }
h3 { margin-bottom: 3px; font: italic 600 1.15rem var(--font-heading); }
h3:not(.danger) { color: var(--gold); }
.won h3 { font-size: 1.6rem; }
p { color: #d9dcf2; font-size: 0.9rem; line-height: 1.45; }
.record { color: var(--paper); font-weight: 600; }
.choices { display: grid; gap: 6px; }

/* In one column this may be below the window, where a win would go unnoticed. */
@media (width < 62rem) {
  .won { position: sticky; bottom: 8px; z-index: 2; }
  .choices { grid-auto-flow: column; }
}
