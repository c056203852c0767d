.piano {
  display: flex;
  padding-bottom: 4px;
  overflow-x: auto;
  border-top: 5px solid #b3303a;
  scroll-margin-bottom: 0.5rem;
}

.piano:focus { outline: none }

button {
  display: grid;
  flex: 1 0 var(--key-width);
  place-content: end center;
  height: 116px;
  min-width: 0;
  padding: 0 0 6px;
  border: 1px solid #cfc5ac;
  border-radius: 0 0 6px 6px;
  background: white;
  color: var(--ink);
  font: 700 15px var(--font-heading);
}

button:hover { background: #e2f2f2 }

button.black {
  z-index: 1;
  flex: 0 0 26px;
  height: 70px;
  margin: 0 -13px;
  border: 0;
  background: #23303f;
  color: white;
  font-size: 12px;
}

button.black:hover { background: #1d6c8f }
