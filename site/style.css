@import "stet/look";

@palette { color: #ffc857; gray: cool }

:root {
  --night: #14162b;
  --panel: #1d2039;
  --paper: #f3e7cc;
  --sepia: #46331f;
  --gold: #ffc857;
  --alarm: #ff5d52;
  --font-heading: "Iowan Old Style", "Palatino Linotype", Palatino, "Book Antiqua", "Liberation Serif", serif;
}

/* These tint the look's buttons and dialogs to match. */
.dark {
  --background: var(--night);
  --card: #2c3152;
  --popover: var(--panel);
  --secondary: #2c3152;
  --accent: #3a4070;
}

html, body { background: var(--night); }
h1, h2, h3, p { margin: 0; }
input[type="range"] { accent-color: var(--gold); }
canvas { display: block; width: 100%; height: auto; }

/* A finger turns the model by moving sideways, and can still scroll the page. */
#model { cursor: grab; touch-action: pan-y; }
