@import "stet/look";

@palette { color: #9c3b2b; gray: warm }

:root {
  --paper: #f3ecdc;
  --ink: #2e2820;
  --faint-ink: #6b6152;
  --rule: #d5cab2;
  --sand: #d9a948;
  --trial: #a3267a;
  --serif: "Iowan Old Style", "Palatino Linotype", Palatino, Georgia, serif;
  --font-heading: var(--serif);
  --radius: 4px;
  color-scheme: light;
}

main {
  display: grid;
  grid-template-columns: 300px minmax(0, 1fr);
  height: 100dvh;
  background: var(--paper);
  color: var(--ink);
}

aside {
  display: flex;
  flex-direction: column;
  gap: 11px;
  padding: 14px 22px;
  overflow-y: auto;
}

aside > header { display: flex; align-items: start; justify-content: space-between; gap: 16px }
aside > header button:not(:hover) { background: none; color: var(--faint-ink) }

h1 {
  margin: 0;
  font: italic 400 1.7rem/1.02 var(--serif);
}

.stage {
  position: relative;
  overflow: hidden;
  background: #1c1613;
}

canvas {
  position: absolute;
  inset: 0;
  width: 100%;
  height: 100%;
  touch-action: none;
  user-select: none;
  outline-offset: -3px;
}

/* Zoomed in, the table can fill any screen, so two fingers have to be able to get off it. */
.zoomed canvas { touch-action: pinch-zoom }

#plate { z-index: 1 }
.over-rim { cursor: pointer }
.over-clamp { cursor: grab }
.over-clamp:active { cursor: grabbing }

/* The lamp lights the middle of the table, and leaves its corners in shade. */
.stage::before {
  content: "";
  position: absolute;
  inset: 0;
  z-index: 1;
  background: radial-gradient(ellipse at 47% 45%, #140c0800 52%, #140c08b0 105%);
  pointer-events: none;
}

/* The plan and the ledger */

aside section h2 {
  margin: 0 0 8px;
  color: var(--faint-ink);
  font: 600 0.7rem/1 var(--font-sans);
  letter-spacing: 0.12em;
  text-transform: uppercase;
}

.aim { margin: 0 0 6px; color: var(--faint-ink); font: italic 0.95rem/1.3 var(--serif) }
.cities { display: flex; justify-content: space-between; border-bottom: 1px solid var(--rule) }

.cities button {
  width: auto;
  margin-bottom: -1px;
  padding: 6px 0;
  border-bottom: 2px solid transparent;
  border-radius: 0;
  color: var(--faint-ink);
  font: 0.98rem/1.3 var(--serif);
  white-space: pre;
}

.cities button[aria-pressed="true"] { border-color: #b5432f; background: none; color: var(--ink) }
.tick { color: #226b39; font-size: 0.75rem }

.buildings {
  display: grid;
  gap: 6px;
  margin: 0;
  padding: 0;
  list-style: none;
}

.buildings li {
  display: grid;
  grid-template: "name name toggles" "count reach toggles" "bar bar bar" / auto 1fr auto;
  align-items: baseline;
  margin: 0;
}

.name { grid-area: name; font: 1.02rem/1.1 var(--serif) }
.count { grid-area: count; color: var(--faint-ink); font: 0.75rem/1.25 var(--font-sans); font-variant-numeric: tabular-nums }
.reach { grid-area: reach; margin-left: 6px; color: var(--trial); font: italic 0.82rem/1 var(--serif); white-space: nowrap }
.bar { display: flex; grid-area: bar; height: 3px; background: #e0d6bf }
.bar > div { background: var(--sand) }
.enough .count { color: #226b39; font-weight: 700 }
.enough .bar > div { background: #3a9457 }
.raised .count { font-style: italic }
.raised .bar > div { background: var(--ink) }

.toggles { display: flex; grid-area: toggles; align-self: center; gap: 4px }

.toggles button {
  width: 40px;
  height: 26px;
  min-height: 0;
  padding: 0;
  border: 1px solid #a39578;
  background: #faf6ea;
  color: var(--ink);
  font-size: 0.78rem;
}

.toggles button:hover { border-color: var(--ink) }
.toggles button[aria-pressed="true"] { border-color: transparent; background: var(--ink); color: var(--paper) }
.toggles .try[aria-pressed="true"] { background: var(--trial) }

.ledger .bar { height: 8px }
.ledger div:nth-child(1) { --fate: var(--sand) }
.ledger div:nth-child(2) { --fate: var(--ink) }
.ledger div:nth-child(3) { --fate: #b5432f }
.ledger .bar > div { background: var(--fate) }
.ledger dl { display: grid; grid-template-columns: repeat(3, 1fr); gap: 0; margin: 8px 0 0 }
.ledger dl > div { display: block }
.ledger dt { color: var(--faint-ink); font-size: 0.75rem }
.ledger dd { margin: 0; font: 1.25rem/1.2 var(--serif); font-variant-numeric: lining-nums tabular-nums }

.ledger dt::before {
  content: "";
  display: inline-block;
  width: 7px;
  height: 7px;
  margin-right: 5px;
  background: var(--fate);
}

.spare { margin: 4px 0 0; color: var(--faint-ink); font: italic 0.9rem/1.3 var(--serif) }
.spare.short { color: #a5321f }

/* The controls */

.controls { display: grid; grid-template-columns: 1fr 1fr; gap: 6px; margin-top: auto }
.controls button { justify-content: start; padding-inline: 10px; font-size: 0.85rem }
.controls button:not(:hover, .primary) { border-color: var(--rule); background: #faf6ea }
.controls button[aria-pressed="true"]:not(.primary) { background: var(--ink); color: var(--paper) }

.caption {
  position: absolute;
  inset: 18px 12px auto;
  z-index: 2;
  width: fit-content;
  margin: 0 auto;
  padding: 8px 18px;
  border-radius: 3px;
  background: #1a110bd9;
  color: #f8efdb;
  font: italic 1.1rem/1.35 var(--serif);
  text-align: center;
  text-wrap: balance;
  pointer-events: none;
}

dialog { background: var(--paper); color: var(--ink) }
dialog h2 { font: italic 400 1.7rem/1.1 var(--serif) }
dialog p { color: var(--ink); font: 1.02rem/1.4 var(--serif) }
dialog.help { width: min(50rem, 100vw - 24px) }
.help header { display: flex; align-items: center; justify-content: space-between }
.help h2 { margin: 0 }

.plaque {
  position: absolute;
  inset: auto 12px 18px;
  z-index: 2;
  display: flex;
  flex-wrap: wrap;
  align-items: center;
  justify-content: center;
  gap: 8px;
  width: fit-content;
  margin: 0 auto;
  padding: 10px 14px 10px 20px;
  border-radius: 3px;
  background: var(--paper);
  box-shadow: 0 6px 24px #0008;
}

.plaque h2 { margin: 0; font: italic 400 1.5rem/1.1 var(--serif) }
.plaque p { margin: 0 14px 0 0; color: var(--faint-ink); font: 0.95rem/1.4 var(--serif) }

.plaque ol {
  display: flex;
  flex-wrap: wrap;
  gap: 0 10px;
  max-width: 25rem;
  margin: 2px 14px 0 0;
  padding: 0;
  font: 0.9rem/1.35 var(--serif);
  list-style-position: inside;
}

.plaque li { margin: 0; padding: 0 }
.plaque button { min-width: 5.5rem }

/* The look's own buttons are too pale to stand out on paper. */
:is(dialog, .plaque) button:not(.primary, .danger) {
  border: 1px solid var(--ink);
  background: #fffdf6;
  color: var(--ink);
  font-weight: 600;
}

:is(dialog, .plaque) button:not(.primary, .danger):hover { background: var(--ink); color: var(--paper) }

/* In an upright or a very narrow window, the table comes between the title and the rest. */
@media (max-width: 900px) and (orientation: portrait), (width < 480px) {
  main { display: flex; flex-direction: column; gap: 14px; height: auto; min-height: 100dvh; padding: 12px 0 24px }
  aside { display: contents }
  aside > * { order: 3; margin-inline: 16px }
  aside > header, .cities { order: 0; align-items: center }
  h1 { font-size: 1.6rem }
  .cities { margin-top: -10px }

  /* A finger on the table never scrolls the page, so the table never fills the window. */
  .stage { order: 1; width: 100%; max-height: max(100svh - 120px, 50svh); aspect-ratio: 1 / 1.12 }
  .controls { order: 2; margin-top: 0 }
}

@media (max-width: 600px), (max-height: 500px) {
  .caption { top: 6px; padding: 5px 10px; font-size: 0.9rem }
  .plaque { bottom: 6px; padding: 6px 10px }
  .plaque h2 { display: none }
}

/* For a finger. A row keeps its height when its building rises, so that the next doesn't move up. */
@media (max-width: 900px) and (orientation: portrait), (max-height: 500px) {
  .buildings li { grid-template-rows: 25px 23px auto }
  .name { align-self: end }
  .toggles { gap: 8px }
  .toggles button { width: 44px; height: 44px; font-size: 0.9rem }
}
