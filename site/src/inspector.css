.inspector { grid-area: inspector; display: grid; gap: 8px; align-content: start; min-width: 0; }
.inspector :global([role="tablist"]) { gap: 0; justify-content: space-between; margin: 0; }

.inspector :global([role="tab"]) {
  flex: auto;
  gap: 4px;
  justify-content: center;
  padding-inline: 2px;
  font-size: 0.8rem;
}

.panel { display: grid; gap: 8px; margin: 0; padding: 0; }
.profile { border-radius: 8px; }
.reading { color: #c6cae6; font-size: 0.84rem; line-height: 1.4; }
.behind { display: flex; flex-wrap: wrap; align-items: center; gap: 4px; margin-top: 6px; }
strong { display: block; color: var(--paper); }

@media (width < 34rem) {
  .panel { grid-template-columns: 1fr 1fr; gap: 12px; }
}
