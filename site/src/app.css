.page { max-width: 90rem; margin: 0 auto; padding: 12px 20px 16px; background: none; }

header { display: flex; flex-wrap: wrap; align-items: center; gap: 8px 16px; margin-bottom: 12px; }
h1 { margin-right: auto; color: var(--paper); font: italic 500 1.75rem / 1.3 var(--font-heading); }

main { display: grid; grid-template-columns: minmax(0, 1fr) minmax(0, 1.05fr); gap: 16px; }

.evidence { display: grid; gap: 10px; align-content: start; }
