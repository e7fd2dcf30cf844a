/* The height is fixed so that nothing jumps when a given tower is selected. */
.editor { grid-area: editor; display: grid; gap: 6px; align-content: start; min-height: 7rem; }
h3 { font: 600 1.05rem / 1.75rem var(--font-heading); }
.wait .badge { background: var(--gold); color: var(--night); font-size: 0.8rem; font-weight: 700; }

.scale { display: grid; grid-template-columns: repeat(var(--count), 1fr); row-gap: 6px; }

.floor {
  width: auto;
  height: 2.6rem;
  margin: 0 2px;
  border: 1px dashed #454b75;
  border-radius: 6px;
  color: #8b91b8;
  font: 600 1.2rem var(--font-heading);
  text-align: center;
  cursor: pointer;
}

.floor.possible { border: 1px solid #596096; background: #3a4070; color: var(--paper); }
.floor[aria-pressed="true"] { background: var(--paper); color: var(--sepia); }
.floor:hover { border-color: var(--gold); }

/* editor.stet sets both variables. This lines the thumbs' inner edges up with the buttons' middles. */
.thumbs { grid-column: 1 / -1; margin-inline: calc(50% / var(--count) - var(--thumb-width)); }
