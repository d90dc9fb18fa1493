@import "stet/look";

@palette { color: #2f7d4f; gray: warm }

:root {
  --font-size: 15px;
  --radius: 12px;
  --font-sans: ui-rounded, "Hiragino Maru Gothic ProN", Quicksand, Nunito, "Trebuchet MS", system-ui, sans-serif;
  --font-heading: var(--font-sans);
  --ink: #33402c;
  --desk: #faf5e6;
  --grass: #d3eab4;
}

/* A card has the same colors in the tray as in the deck. */
[data-kind="walk"] { --card-ink: #14609c; --card-paper: #e2f1fc }
[data-kind="turn"] { --card-ink: #ad3a24; --card-paper: #ffe9e0 }
[data-kind="curve"] { --card-ink: #5d3fb8; --card-paper: #eee8fd }
[data-kind="repeat"] { --card-ink: #6f4e00; --card-paper: #ffe08a }

body { background: var(--desk) }
