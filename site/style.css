@import "stet/look";

@palette { color: #9c3b2b; gray: warm }

:root {
  --paper: #f3ecdc;
  --ink: #2e2820;
  --faint-ink: #6b6152;
  --rule: #d5cab2;
  --sand: #d9a948;
  --serif: "Iowan Old Style", "Palatino Linotype", Palatino, Georgia, serif;
  --font-heading: var(--serif);
  --radius: 4px;
  color-scheme: light;
}

main {
  display: grid;
  grid-template-columns: 300px minmax(0, 1fr);
  height: 100dvh;
  background: var(--paper);
  color: var(--ink);
}

aside {
  display: flex;
  flex-direction: column;
  gap: 16px;
  padding: 22px 22px 18px;
  overflow-y: auto;
}

h1 {
  margin: 0;
  font: italic 400 2rem/1.02 var(--serif);
}

.stage {
  position: relative;
  overflow: hidden;
  background: #1c1613;
}

canvas {
  position: absolute;
  inset: 0;
  width: 100%;
  height: 100%;
  touch-action: none;
  user-select: none;
  outline-offset: -3px;
}
