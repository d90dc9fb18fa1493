.gallery {
  grid-area: gallery;
  display: flex;
  align-items: center;
  gap: 4px;
  padding: 3px;
  overflow-x: auto;
}

span { flex: 0 0 3.4em; font-weight: 700; line-height: 1.2 }

button {
  flex: 1 0 56px;
  flex-direction: column;
  gap: 0;
  height: auto;
  min-width: 0;
  padding: 6px 2px 3px;
  background: #fffdf5;
  box-shadow: 0 0 0 1px #0002;
  font-size: 0.85rem;
}

button:hover { background: #ffe08a }

svg { width: 100%; height: 36px }

path {
  fill: none;
  stroke: #57534a;
  stroke-width: 1.6px;
  stroke-linecap: round;
  stroke-linejoin: round;
  vector-effect: non-scaling-stroke;
}
