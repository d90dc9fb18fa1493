.explanation { width: min(860px, 100vw - 24px); max-width: none; background: #fffdf5; color: var(--ink) }

header { display: flex; align-items: center; justify-content: space-between }
h2 { margin: 0; color: #26562f; font-size: 1.4rem; font-weight: 800 }
h3 { margin: 0; font-size: 1.1rem; font-weight: 800 }
p { margin: 2px 0 10px }
ul { margin: 0; padding: 0; list-style: none }

.pair { display: grid; grid-template-columns: repeat(auto-fit, minmax(min(280px, 100%), 1fr)); gap: 20px }

path { fill: none; stroke-linecap: round; stroke-linejoin: round; vector-effect: non-scaling-stroke }
.sketch { stroke: #d5d0c5; stroke-width: 5px }
.piece { stroke-width: 5px }
.cut { stroke: var(--ink); stroke-width: 8px }
.attempt { stroke: #16845c; stroke-width: 2px }
.attempt.misfit { stroke: #d9432f }

.pieces { width: 100%; height: 200px }

.roundings li {
  display: grid;
  grid-template-columns: 1fr auto 1fr;
  align-items: center;
  gap: 10px;
  padding: 5px 0;
  border-top: 1px solid #0001;
}

.rivals { display: grid; grid-template-columns: repeat(auto-fill, minmax(max(130px, 22%), 1fr)); gap: 10px }

.rivals li {
  display: grid;
  justify-items: center;
  padding: 10px 6px;
  border-radius: 14px;
  background: white;
  box-shadow: 0 0 0 1px #0002;
  text-align: center;
}

.rivals li > svg { width: 100%; height: 110px; margin-bottom: 6px }
.rivals span { display: flex; align-items: center; gap: 5px }
.rivals .won { background: #fff6d6; box-shadow: 0 0 0 3px #e9b824 }
