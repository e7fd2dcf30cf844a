.page { max-width: 90rem; margin: 0 auto; padding: 12px 20px 16px; background: none; }

header { display: flex; flex-wrap: wrap; align-items: center; gap: 8px 16px; margin-bottom: 12px; }
h1 { margin-right: auto; color: var(--paper); font: italic 500 1.75rem / 1.3 var(--font-heading); }
h2 { color: var(--paper); font: 600 1.25rem var(--font-heading); }

main { display: grid; grid-template-columns: minmax(0, 1fr) minmax(0, 1fr); gap: 16px; }

.desk { display: flex; flex-direction: column; gap: 12px; padding: 12px 16px 16px; border-radius: 14px; background: var(--panel); }
.worktop { display: grid; grid-template-columns: minmax(0, 8fr) minmax(0, 5fr); gap: 16px; }
.evidence { display: grid; gap: 10px; align-content: start; }
