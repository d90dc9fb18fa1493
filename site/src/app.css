.page {
  display: grid;
  grid-template-rows: auto minmax(0, 1fr);
  gap: 12px;
  height: 100dvh;
  min-height: 480px;
  padding: 12px 20px 16px;
}

h1 { margin: 0; font-size: 1.5rem; font-weight: 800 }

main { display: grid }

.stage {
  position: relative;
  overflow: hidden;
  border-radius: 20px;
  background: var(--grass);
}
