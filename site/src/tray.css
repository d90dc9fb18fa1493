.tray { position: sticky; bottom: 0; display: flex; flex: none; align-items: center; gap: 6px; padding: 4px; background: var(--desk) }

span { flex: 0 0 3.5em; font-weight: 700; line-height: 1.2 }

button {
  flex: 1;
  flex-direction: column;
  gap: 1px;
  height: 50px;
  min-width: 0;
  padding: 0;
  border: 0;
  background: var(--card-paper);
  color: var(--card-ink);
  font-weight: 700;
  cursor: grab;
  touch-action: none;
  box-shadow: 0 0 0 1px color-mix(in srgb, var(--card-ink) 30%, transparent), 0 2px 2px #0002;
}

button[aria-pressed="true"] { background: var(--card-ink); color: white }

p { display: flex; align-items: center; gap: 6px; margin: 0; padding: 0 14px; border-radius: 12px; font-weight: 700 }

/* The bin is well to the side of the handles, so a card that overshoots the last gap isn't lost. */
.cover { position: absolute; inset: 0; display: flex; justify-content: end; padding: 4px; background: var(--desk) }
.dump { border: 2px dashed; color: #ad3a24 }
.dump.aimed { background: #ad3a24; color: white }

.towed {
  position: fixed;
  z-index: 3;
  height: 44px;
  translate: -20px -110%;
  rotate: -3deg;
  background: var(--card-paper);
  color: var(--card-ink);
  box-shadow: 0 0 0 2px var(--card-ink), 0 6px 12px #0004;
  white-space: nowrap;
  pointer-events: none;
}

@media (max-width: 420px), (max-height: 520px) {
  .tray { gap: 4px; font-size: 0.87rem }
  button { height: 46px; font-size: inherit }
}
