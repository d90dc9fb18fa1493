.counters, .playback { position: absolute }

.counter, .playback {
  margin: 0;
  border-radius: 16px;
  background: #fffdf5e8;
  box-shadow: 0 1px 4px #2c401a30;
}

.counters { top: 10px; left: 10px; display: grid; justify-items: start; gap: 4px; pointer-events: none }
.counter { padding: 5px 14px; font-weight: 700; font-variant-numeric: tabular-nums }
.counter + .counter { margin-left: 14px }

.playback { right: 10px; bottom: 10px; display: flex; gap: 2px; padding: 4px }
.playback [aria-pressed="true"] { background: #ffe08a }
