.slip {
  padding: 7px 12px 2px;
  border-radius: 12px;
  background: var(--card-paper);
  color: var(--card-ink);
  box-shadow: 0 0 0 1px color-mix(in srgb, var(--card-ink) 22%, transparent);
  transition: box-shadow 0.12s;
}

.slip[aria-current="step"] { box-shadow: 0 0 0 3px var(--card-ink) }

.start { --card-ink: #57534a; --card-paper: #f1ecdd }
.repeat { background: none; box-shadow: none }

/* The Repeat card wraps round the cards that it repeats, and its foot shows where they end. */
.loop { padding-bottom: 14px; border-radius: 14px; background: #ffe08a }
.loop .loop { background: #fff3c9; box-shadow: 0 0 0 1px #6f4e0055 }
.held { padding: 0 4px 0 12px }

.deck { margin: 0; padding: 0; list-style: none }
.deck > li { container-type: inline-size }

/* A card's buttons have a row below its sliders, with Twin well away from the bin. */
.movable { position: relative; padding-bottom: calc(var(--tool-height) + 7px); --tool-height: 24px }

.grip, .twin, .bin {
  position: absolute;
  bottom: 5px;
  gap: 2px;
  min-height: 0;
  height: var(--tool-height);
  padding: 0;
  border: 0;
  border-radius: 9px;
  background: color-mix(in srgb, var(--card-ink) 12%, transparent);
  color: inherit;
  font-size: 0.87rem;
  box-shadow: none;
}

.grip { left: 8px; width: 68px; cursor: grab; touch-action: none }
.twin { left: calc(50% - 21px); width: 76px; touch-action: manipulation }
.bin { right: 8px; width: 34px }
.grip:hover, .bin:hover, .grip[aria-pressed="true"] { background: var(--card-ink); color: white }

/* A finger's hover stays behind, and would make Twin look as if it were switched on. */
@media (hover: hover) {
  .twin:hover { background: var(--card-ink); color: white }
}

/* With a mouse and room to spare, they stand at the ends of the last slider. */
@media (pointer: fine) {
  @container (min-width: 25em) {
    .movable { padding-bottom: 2px }
    .movable > :global(.dial:last-of-type [type="range"]) {
      width: calc(100% - 188px);
      height: var(--tool-height);
      margin: 4px 0 3px 148px;
    }

    .twin { left: 82px; width: 68px }
  }
}

.lifted { opacity: 0.65; outline: 2px dashed var(--ink); outline-offset: -2px }

.gap { display: grid; padding: 3px 0; border-radius: 6px }
.aimed:empty { background: #2f7d4f; box-shadow: 0 0 0 2px #2f7d4f }

.slot {
  display: grid;
  place-content: center;
  min-height: 0;
  height: 36px;
  margin: 3px 0;
  border: 2px dashed #57534a66;
  border-radius: 12px;
  color: #57534a;
  box-shadow: none;
}

button.slot { border-color: #2f7d4f; background: #fff6; color: #26562f; font-weight: 700 }
button.slot:is(:hover, :focus-visible), .aimed .slot { background: #2f7d4f; color: white }

@media (pointer: coarse) {
  .movable { --tool-height: 34px }
}

.word {
  min-height: 0;
  height: 30px;
  margin-left: auto;
  padding: 0 8px;
  border: 0;
  border-radius: 10px;
  background: white;
  color: inherit;
  font-weight: 700;
  box-shadow: 0 0 0 1px #0002;
}

.grow { background: none; font-weight: 400 }
.grow[aria-pressed="true"] { background: var(--card-ink); color: white }

@container (max-width: 26.5em) {
  .slip { padding-inline: 8px; font-size: 0.87rem }
  .held { padding: 0 3px 0 8px }
  .word { padding: 0 5px; font-size: inherit }
}
