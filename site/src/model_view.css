.corner {
  position: absolute;
  top: 8px;
  right: 8px;
  width: auto;
  padding: 3px 9px;
  border-radius: 8px;
  background: #14162b90;
  color: white;
  font-size: 0.75rem;
}

span.corner { pointer-events: none; }
button.corner { cursor: pointer; }
