.help { width: 38rem; max-width: calc(100vw - 1.5rem); color: #d9dcf2; }
h2 { outline: none; color: var(--gold); font: italic 600 1.6rem var(--font-heading); }
p { margin-block: 8px; color: inherit; }
strong { color: var(--paper); }
ul { display: grid; gap: 6px; margin-block: 12px; padding-left: 1.1rem; }

.examples {
  display: grid;
  grid-template-columns: repeat(2, minmax(0, 13rem));
  justify-content: center;
  gap: 20px;
  margin-block: 12px;
}

.example { border-radius: 8px; }
figure { margin: 0; }
figcaption { margin-top: 6px; color: var(--paper); font-size: 0.84rem; }
