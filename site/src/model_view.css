.corner {
  position: absolute;
  top: 8px;
  right: 8px;
  width: auto;
  padding: 3px 9px;
  border-radius: 8px;
  background: #14162b90;
  color: white;
  font-size: 0.75rem;
}

span.corner { pointer-events: none; }
button.corner { cursor: pointer; }

@media (width < 34rem) {
  .corner { inset: auto auto 8px 8px; font-size: 0.65rem; }
}
