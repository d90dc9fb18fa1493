.toolbar { display: flex; flex: none }

button:disabled { background: none; opacity: 0.5 }
