.page {
  display: grid;
  grid-template-rows: auto minmax(0, 1fr);
  gap: 12px;
  height: 100dvh;
  min-height: 480px;
  padding: 12px 20px 14px;
  background: var(--desk);
  color: var(--ink);
}

header { display: flex; align-items: center; justify-content: space-between; gap: 8px }

h1 { color: #26562f; margin: 0; font-size: 1.5rem; font-weight: 800 }

main {
  display: grid;
  grid-template: "stage panel" minmax(0, 1fr) "gallery panel" auto / minmax(0, 1fr) 440px;
  gap: 10px 14px;
}

.stage {
  grid-area: stage;
  position: relative;
  overflow: hidden;
  border-radius: 20px;
  background: var(--grass);
}
