.grip { cursor: pointer; touch-action: pan-y pinch-zoom; -webkit-tap-highlight-color: transparent; }
.grip :global(*) { pointer-events: none; }
