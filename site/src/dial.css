.dial {
  display: grid;
  grid-template-columns: minmax(0, 1fr) auto minmax(0, 1fr);
  align-items: center;
  gap: 0 8px;
}

.before, .after { display: flex; align-items: center; gap: 6px; white-space: nowrap }
.before { font-weight: 700 }

.stepper { display: flex; border-radius: 10px; background: white; box-shadow: 0 0 0 1px #0002 }

.stepper > * {
  min-height: 0;
  height: 32px;
  padding: 0;
  border: 0;
  border-radius: 10px;
  background: none;
  box-shadow: none;
}

.stepper button { width: 32px; color: var(--card-ink); touch-action: manipulation }
.stepper button:hover { background: var(--card-paper) }
.stepper input { width: 44px; font-size: 1.1rem; font-weight: 800; text-align: center }

[type="range"] {
  grid-column: 1 / -1;
  width: 100%;
  min-height: 0;
  height: 20px;
  margin: 0;
  padding: 0;
  --input: #0003;
  cursor: pointer;
  touch-action: pan-y;
}

@media (pointer: coarse) {
  .stepper > * { height: 40px }
  .stepper button { width: 36px }
  [type="range"] { height: 28px }
}

@container (max-width: 26.5em) {
  .dial { grid-template-columns: 5.9em auto minmax(0, 1fr); gap: 0 5px }
  .before, .after { gap: 4px }
  .before { white-space: normal; line-height: 1.1 }
  .stepper button { width: 32px }
  .stepper input { width: 40px; font-size: 1.07rem }
}

@container (max-width: 320px) {
  .dial { grid-template-columns: 4.4em auto minmax(0, 1fr) }
  .before :global(svg) { display: none }
  .after { flex-wrap: wrap }
}
