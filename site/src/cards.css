.slip {
  padding: 7px 12px 2px;
  border-radius: 12px;
  background: var(--card-paper);
  color: var(--card-ink);
  box-shadow: 0 0 0 1px color-mix(in srgb, var(--card-ink) 22%, transparent);
  transition: box-shadow 0.12s;
}

.slip[aria-current="step"] { box-shadow: 0 0 0 3px var(--card-ink) }

.start { --card-ink: #57534a; --card-paper: #f1ecdd }
.walk { --card-ink: #14609c; --card-paper: #e2f1fc }
.turn { --card-ink: #ad3a24; --card-paper: #ffe9e0 }
.curve { --card-ink: #5d3fb8; --card-paper: #eee8fd }
.repeat { --card-ink: #6f4e00; --card-paper: #ffe08a; padding-left: 22px; padding-right: 20px; box-shadow: none }

/* The Repeat card wraps round the cards that it repeats. */
.loop { border-radius: 14px; background: #ffe08a }
.loop .deck { padding: 4px 8px 8px 10px }

.deck { display: grid; gap: 6px; margin: 0; padding: 0; list-style: none }

.word {
  min-height: 0;
  height: 30px;
  margin-left: auto;
  padding: 0 8px;
  border: 0;
  border-radius: 10px;
  background: white;
  color: inherit;
  font-weight: 700;
  box-shadow: 0 0 0 1px #0002;
}

.grow { background: none; font-weight: 400 }
.grow[aria-pressed="true"] { background: var(--card-ink); color: white }

@container (max-width: 420px) {
  .slip { padding-inline: 8px; font-size: 0.87rem }
  .repeat { padding-inline: 14px 12px }
  .loop .deck { padding: 4px 4px 6px 6px }
  .word { padding: 0 5px; font-size: inherit }
}
