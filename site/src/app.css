.page { margin: 0 auto; padding: 12px 20px 16px; background: none; }

header { display: flex; flex-wrap: wrap; align-items: center; gap: 8px 16px; margin-bottom: 12px; }
h1 { margin-right: auto; color: var(--paper); font: italic 500 1.75rem / 1.3 var(--font-heading); }
.choices { display: flex; flex-wrap: wrap; justify-content: space-between; gap: 4px; }

main { display: grid; grid-template-columns: minmax(0, 1fr) minmax(0, 1.05fr); gap: 16px; }

.evidence { display: grid; gap: 10px; align-content: start; }

/* On a short window the page narrows, so that the sketches stay in view under the model. */
@media (width >= 62rem) {
  .page { max-width: clamp(76rem, 100vh * 2.1 - 23rem, 104rem); }
}

/* A city's plots need this much room for their digits, marks and tags. */
@media (width >= 72rem) {
  main { grid-template-columns: minmax(0, 1fr) minmax(38rem, 1.05fr); }
}

@media (width < 62rem) {
  .page { max-width: 44rem; padding-inline: 10px; }
  header { justify-content: space-between; gap: 6px; }
  h1 { font-size: clamp(1.2rem, 5.6vw, 1.75rem); }
  .choices { order: 1; width: 100%; }
  main { grid-template-columns: minmax(0, 1fr); }
}

/* A notice stays until it's dismissed, so it goes over the sky, or else can be scrolled clear of. */
@media (width >= 62rem) {
  .page :global(.toasts) { --toasts-inset: 3.75rem auto auto 1.75rem; }
}

@media (width < 62rem) {
  .page:has(:global(.toast)) { padding-bottom: 9rem; }
}
