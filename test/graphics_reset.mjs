#!/usr/bin/env node
// The picture comes back by itself when the browser has lost its canvases and restored them.
import assert from "node:assert/strict";
import { withPage } from "./chromium.mjs";

// These functions run in the page.

async function waitFor(selector) {
  while (!document.querySelector(selector)) await new Promise(requestAnimationFrame);
}

// This counts time as the game does, so a slow machine gets as far as a quick one.
async function letTimePass(milliseconds) {
  let last = await new Promise(requestAnimationFrame);
  while (milliseconds > 0) {
    const now = await new Promise(requestAnimationFrame);
    milliseconds -= Math.min(now - last, 250);
    last = now;
  }
}

// Each canvas is shrunk to a few pixels, so that the people's steps make no difference.
function look() {
  const pictures = [...document.querySelectorAll("canvas")].map(canvas => {
    const pen = new OffscreenCanvas(16, 20).getContext("2d", { willReadFrequently: true });
    pen.fillRect(0, 0, 16, 20);
    pen.imageSmoothingQuality = "high";
    pen.drawImage(canvas, 0, 0, 16, 20);
    return { id: canvas.id, colors: [...pen.getImageData(0, 0, 16, 20).data] };
  });

  return { pictures, words: document.body.innerText, saves: localStorage.saves };
}

function listenForRestoring() {
  window.restored = Promise.all([...document.querySelectorAll("canvas")].map(canvas => {
    return new Promise(resolve => canvas.addEventListener("contextrestored", resolve));
  }));
}

// A browser restores each canvas by itself, and what's drawn on one in the meantime is lost.
function wipe(id, event) {
  const canvas = document.getElementById(id);
  canvas.getContext("2d").reset();
  canvas.dispatchEvent(new Event(event));
}

// Of 255. A missing building changes some pixel by over 100.
const tolerance = 30;
const faults = [];

await withPage(async ({ send, run }) => {
  const press = (type, key) => send("Input.dispatchKeyEvent", { type, key });

  async function expectToComeBack(loss, lose) {
    const before = await run(look);
    await lose();
    await run(letTimePass, 250);
    const after = await run(look);
    const changed = after.pictures.filter(({ colors }, i) => {
      return colors.some((color, at) => Math.abs(color - before.pictures[i].colors[at]) > tolerance);
    });

    for (const { id } of changed) faults.push(`#${id} differs after ${loss}`);
    assert.equal(after.words, before.words);
    assert.ok(after.saves === before.saves, `the saves have changed after ${loss}`);
  }

  await run(waitFor, "#plate[width]");
  await press("keyDown", " ");
  await run(waitFor, ".enough");
  await press("keyUp", " ");
  await run(waitFor, ".raised");
  await run(letTimePass, 2500);

  await expectToComeBack("the GPU's process ends", async () => {
    await run(listenForRestoring);
    await send("Browser.crashGpuProcess");
    await run(async () => { await window.restored });
  });

  for (const view of ["from the seat", "from above"]) {
    for (const { id } of (await run(look)).pictures) {
      await expectToComeBack(`#${id} alone is lost, ${view}`, async () => {
        await run(wipe, id, "contextlost");
        await run(letTimePass, 100);
        await run(wipe, id, "contextrestored");
      });
    }

    await press("keyDown", "v");
    await press("keyUp", "v");
    await run(letTimePass, 2500);
  }
});

assert.deepEqual(faults, []);
