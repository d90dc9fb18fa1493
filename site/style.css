@import "stet/look";

@palette { color: #2f7d4f; gray: warm }

:root {
  --font-size: 15px;
  --radius: 12px;
  --font-sans: ui-rounded, "Hiragino Maru Gothic ProN", Quicksand, Nunito, "Trebuchet MS", system-ui, sans-serif;
  --font-heading: var(--font-sans);
  --ink: #33402c;
  --desk: #faf5e6;
  --grass: #d3eab4;
}

body { background: var(--desk) }
