.page {
  display: grid;
  grid-template-rows: auto minmax(0, 1fr);
  gap: 12px;
  height: 100dvh;
  min-height: 480px;
  padding: 12px 20px 16px;
}

h1 { margin: 0; font-size: 1.5rem; font-weight: 800 }

main { display: grid; grid-template: minmax(0, 1fr) / minmax(0, 1fr) 440px; gap: 14px }

.stage {
  position: relative;
  overflow: hidden;
  border-radius: 20px;
  background: var(--grass);
}
