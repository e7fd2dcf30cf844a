.track { cursor: pointer; touch-action: pan-y pinch-zoom; -webkit-tap-highlight-color: transparent; }
.track :global(*) { pointer-events: none; }
