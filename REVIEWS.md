# Reviews

## 2027-01-08, after the kept step of Undo

I played the built page in Chromium, with a mouse, keys and touch, at desktop and phone sizes:

- The main steps of the ticket's eight cases, and each city's written solution, with and without
  a change of city after every stroke.
- About 1,400 random steps in two tabs, against a model of Undo: strokes, holds, clamps, trials,
  Start again, reloads and changes of city. Nothing differed, and nothing panicked.
- Play for me on a muddled plate of each city, through the flyover, and undone to the handover.
- A reload in mid-stroke, a five-minute stroke, the Back button, and keys and fingers behind both
  dialogs.
- 19 altered saves and kept steps, and storage that's full, nearly full, wiped or refused.
- 22,080 placings of two clamps and the bow, each of which gave a finite figure.

### One bug

**After a save has failed, a tab can stop saving for good, though there's room again.** It takes
full storage and a second tab, so it will be rare.

1. Open tab A on Aubade and tab B on Carillon. In A, bow 2 s at notch 6.
2. Fill the storage (`set_storage_full(true)` in a test), and bow 1 s at notch 40 in A. The page
   rightly says "Your changes couldn't be saved on this device."
3. Make room again, and bow 1 s at notch 30 in B, on Carillon.
4. Bow 1 s at notch 30 in A, which leaves raised, 0, 0 and 311. Reload A, and go to Aubade.

It should show raised, 0, 0 and 311. README.md says that each city is saved after every stroke,
there's room, and B never touched Aubade. Without B's stroke, it does.

It shows raised, 0, 110 and 0, as at step 1. None of A's later strokes is saved either. The notice
stays up, but once it's dismissed it doesn't come back. In another run I dismissed it, made room,
and finished Aubade with no warning on the page. After a reload, the tick and two buildings were
gone.

### For the owner to decide

These are known gaps or open questions, and each can hurt a player. I saw each one.

- **A kept step that doesn't fit costs the city its save.** With room for 200,000 characters and
  nothing saved, two strokes and a reload give a fresh Aubade. The save would take about 70,000
  without its step. The page does say that it couldn't save. Should the step be dropped instead,
  since "a kept step that can't be used never costs me a city"?
- **Damage in one place can cost all three cities.** Take one comma out of Aubade's kept step, and
  Carillon starts afresh too. So it does if Aubade's save has a clamp of 1.5, a hold of 3, an unknown
  building or a place of 40000. The caption says so. No play of mine made such a save.
- **After the storage is wiped, an old tab can overwrite a finished city.** Bow 14 strokes in A. In
  B, wipe the storage, reload and finish Aubade in 11. A doesn't follow, and its next stroke replaces
  the finished city in both tabs. Undo doesn't bring it back.
- **Two tabs that save together lose one save, even of different cities,** and nothing says so. That
  happened in all 4 tries up to 20 ms apart, and none of 5 at 50 ms or more. The next stroke mends it.
- **A glance at another city changes what the same stroke does,** as a reload does. The fifth stroke
  of the ticket's case 6 leaves 235 on the Observatory. Undo it, visit Carillon, return and repeat
  it, and it leaves 256. All three written solutions still finish.
- **A reload opens the city last chosen in any tab.** Choose Carillon in B and close it, bow Aubade
  in A, and reload A. It opens on Carillon, where a hasty Undo would take back Carillon's step, and
  there's no Redo. README.md doesn't say which city a reload should open.

## 2027-01-08, a second look

I left storage alone, and played the built page in Chromium where the last review hadn't. Touch was
emulated, and I tried no real phone.

- About 1,700 random steps with two fingers, keys, the architect, trials, resizing and reloads.
  Nothing panicked, the ledger always added up, and each reload gave the same counts.
- Play for me on each fresh city, with holds, and on Carillon after 150 wasteful strokes. It
  finished them all. Hint also works once the server has gone.
- The sound, measured at the output. Three notes match their captions and die away, and muting works
  through a reload and from another tab.
- 65 strokes and 60 Undos, Aubade's solution from above, a frozen tab, a release outside the canvas,
  a right click in mid-stroke, Enter held on Undo, and a double tap on Start again.
- Dark mode, windows from 305 to 2,400 pixels wide, and a reset of the browser's graphics.

### Two bugs

Neither loses any work.

**1. On a nearly square touch screen, the page can stick with every button out of reach.** It takes
an upright window up to 900 pixels wide, and less than 1.12 times as tall, as an open folding phone
or half of a split screen may have. I saw it at 690 × 700, 690 × 750, 673 × 700 and 390 × 400.

1. Open the page with touch at 690 × 700. The buttons and The plan are below the screen's edge.
2. Flick up from the row of cities, so that the page scrolls by 116 pixels. The table now fills the
   screen, as it does anywhere from 109 to 181.
3. Swipe up or down anywhere, with one finger or two. Then reload.

The page should still scroll, or keep its buttons in view. A finger has no other way to Undo, Hint,
Start again, Try, Hold or another city.

It stays at 116, with nothing on the screen but the table and its caption, and the reload comes back
to 116 too. Giving the window a landscape shape frees it. Slow drags in step 2 never reached the
buttons either, and only a harder flick got past the table.

**2. After the browser's graphics are reset, the plate and the buildings stay invisible.** A browser
does that when its GPU process ends, as on a driver's reset. I forced it.

1. Start Chromium with accelerated canvases. Without a GPU, that takes `--enable-gpu
   --use-gl=angle --use-angle=swiftshader --enable-unsafe-swiftshader --ignore-gpu-blocklist
   --enable-gpu-rasterization`.
2. On a fresh Aubade, bow 2 s at notch 6, and wait 5 s for the Colonnade to rise.
3. Send DevTools' `Browser.crashGpuProcess`. All three canvases get `contextlost`, and then
   `contextrestored`.
4. Wait 8 s, and bow 1 s at notch 40.

The whole picture should come back, since the browser has restored the canvases and play goes on.

The sand, blue lines, tags, people, bow and clamps float on black. The table, plate, rim, dial,
footprints and Colonnade are still missing after the stroke, and nothing says why.
Pressing From above brings them back.

### For the owner to decide

I saw each of these.

- **After a click on Undo, Space undoes again and doesn't bow.** Bow the two strokes, click Undo, and
  hold Space to try the stroke again. The Colonnade comes down, and there's no Redo. Buttons keep the
  focus on purpose, but How to play just says "Hold Space to bow". After a click on Hint, Space asks
  for the hint again.
- **A double click on "On to Cantilena" bows Cantilena,** since the second click lands on its rim
  (at 1280 × 800). That stroke becomes the kept step. I had cleared four buildings there with Start
  again, and after the double click and a reload, Undo could no longer bring them back.
- **A city with little to spare gives no sign that it may be past finishing,** as README.md says. I
  altered a save of Aubade to leave 200 to spare. Four presses of Play for me made 120 strokes, and
  ended with 277 of 420 on the Harbour, 42 to spare, and "press Play for me again".
