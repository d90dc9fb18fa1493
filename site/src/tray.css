.tray { display: flex; flex: none; align-items: center; gap: 6px; padding: 4px; background: var(--desk) }

span { flex: 0 0 3.5em; font-weight: 700; line-height: 1.2 }

button {
  flex: 1;
  flex-direction: column;
  gap: 1px;
  height: 50px;
  min-width: 0;
  padding: 0;
  border: 0;
  background: var(--card-paper);
  color: var(--card-ink);
  font-weight: 700;
  box-shadow: 0 0 0 1px color-mix(in srgb, var(--card-ink) 30%, transparent), 0 2px 2px #0002;
}

button[aria-pressed="true"] { background: var(--card-ink); color: white }

@media (max-width: 420px), (max-height: 520px) {
  .tray { gap: 4px; font-size: 0.87rem }
  button { height: 46px; font-size: inherit }
}
