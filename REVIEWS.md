# Reviews

## 2027-01-08, after the kept step of Undo

I played the built page in Chromium, with a mouse, keys and touch, at desktop and phone sizes:

- The main steps of the ticket's eight cases, and each city's written solution, with and without
  a change of city after every stroke.
- About 1,400 random steps in two tabs, against a model of Undo: strokes, holds, clamps, trials,
  Start again, reloads and changes of city. Nothing differed, and nothing panicked.
- Play for me on a muddled plate of each city, through the flyover, and undone to the handover.
- A reload in mid-stroke, a five-minute stroke, the Back button, and keys and fingers behind both
  dialogs.
- 19 altered saves and kept steps, and storage that's full, nearly full, wiped or refused.
- 22,080 placings of two clamps and the bow, each of which gave a finite figure.

### One bug

**After a save has failed, a tab can stop saving for good, though there's room again.** It takes
full storage and a second tab, so it will be rare.

1. Open tab A on Aubade and tab B on Carillon. In A, bow 2 s at notch 6.
2. Fill the storage (`set_storage_full(true)` in a test), and bow 1 s at notch 40 in A. The page
   rightly says "Your changes couldn't be saved on this device."
3. Make room again, and bow 1 s at notch 30 in B, on Carillon.
4. Bow 1 s at notch 30 in A, which leaves raised, 0, 0 and 311. Reload A, and go to Aubade.

It should show raised, 0, 0 and 311. README.md says that each city is saved after every stroke,
there's room, and B never touched Aubade. Without B's stroke, it does.

It shows raised, 0, 110 and 0, as at step 1. None of A's later strokes is saved either. The notice
stays up, but once it's dismissed it doesn't come back. In another run I dismissed it, made room,
and finished Aubade with no warning on the page. After a reload, the tick and two buildings were
gone.

### For the owner to decide

These are known gaps or open questions, and each can hurt a player. I saw each one.

- **A kept step that doesn't fit costs the city its save.** With room for 200,000 characters and
  nothing saved, two strokes and a reload give a fresh Aubade. The save would take about 70,000
  without its step. The page does say that it couldn't save. Should the step be dropped instead,
  since "a kept step that can't be used never costs me a city"?
- **Damage in one place can cost all three cities.** Take one comma out of Aubade's kept step, and
  Carillon starts afresh too. So it does if Aubade's save has a clamp of 1.5, a hold of 3, an unknown
  building or a place of 40000. The caption says so. No play of mine made such a save.
- **After the storage is wiped, an old tab can overwrite a finished city.** Bow 14 strokes in A. In
  B, wipe the storage, reload and finish Aubade in 11. A doesn't follow, and its next stroke replaces
  the finished city in both tabs. Undo doesn't bring it back.
- **Two tabs that save together lose one save, even of different cities,** and nothing says so. That
  happened in all 4 tries up to 20 ms apart, and none of 5 at 50 ms or more. The next stroke mends it.
- **A glance at another city changes what the same stroke does,** as a reload does. The fifth stroke
  of the ticket's case 6 leaves 235 on the Observatory. Undo it, visit Carillon, return and repeat
  it, and it leaves 256. All three written solutions still finish.
- **A reload opens the city last chosen in any tab.** Choose Carillon in B and close it, bow Aubade
  in A, and reload A. It opens on Carillon, where a hasty Undo would take back Carillon's step, and
  there's no Redo. README.md doesn't say which city a reload should open.
