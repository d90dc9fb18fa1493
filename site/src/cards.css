.slip {
  padding: 7px 12px 2px;
  border-radius: 12px;
  background: var(--tint);
  color: var(--tone);
  box-shadow: 0 0 0 1px color-mix(in srgb, var(--tone) 22%, transparent);
  transition: box-shadow 0.12s;
}

.slip[aria-current="step"] { box-shadow: 0 0 0 3px var(--tone) }

.start { --tone: #57534a; --tint: #f1ecdd }
.walk { --tone: #14609c; --tint: #e2f1fc }
.turn { --tone: #ad3a24; --tint: #ffe9e0 }
.curve { --tone: #5d3fb8; --tint: #eee8fd }
.repeat { --tone: #6f4e00; --tint: #ffe08a; padding-left: 22px; padding-right: 20px; box-shadow: none }

/* The Repeat card wraps round the cards that it repeats. */
.loop { border-radius: 14px; background: #ffe08a }
.loop .deck { padding: 4px 8px 8px 10px }

.deck { display: grid; gap: 6px; margin: 0; padding: 0; list-style: none }

.word {
  min-height: 0;
  height: 30px;
  margin-left: auto;
  padding: 0 8px;
  border: 0;
  border-radius: 10px;
  background: white;
  color: inherit;
  font-weight: 700;
  box-shadow: 0 0 0 1px #0002;
}

.grow { background: none; font-weight: 400 }
.grow[aria-pressed="true"] { background: var(--tone); color: white }
