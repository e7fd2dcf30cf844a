.desk {
  display: flex;
  flex-direction: column;
  gap: 8px;
  padding: 10px 16px 16px;
  border-radius: 14px;
  background: var(--panel);
}

h2 { color: var(--paper); font: 600 1.25rem var(--font-heading); }
.tools { display: flex; align-items: center; }

.worktop {
  display: grid;
  grid-template: "board inspector" "editor editor" / minmax(0, 9fr) minmax(12.75rem, 5fr);
  gap: 10px 16px;
}

@media (width < 34rem) {
  .desk { padding-inline: 10px; }
  .worktop { grid-template: "board" "editor" / minmax(0, 1fr); }
}
