# Reviews

## 2027-01-08, at 2665a61

**Tried in Chromium:** the basin's advice by pointer; the keys with the slider or the table in focus;
a drag that ends off the picture; the slider and Escape during a flop; two tabs; full storage; sixty
issues and their sorting; the clipping; odd `?bowl=` values; dark mode; and small and short screens.
I didn't provoke README.md's case of two tabs that save within a few milliseconds.

**Tried on the rules:** 100 bowls of random lifts, dents, speeds, picks and firings, 32 of them fired,
against a separate tally of the count and of who moved last. The count, the firings, the pots and the
accused all agreed. Untended bowls flopped at each speed tried, from 2 to 16.

Below, the page starts paused, as it does with less motion, and runs at four frames a second. A place
is in the picture's own 960 by 720.

### Bugs, worst first

1. **A press on "Push out here" can lift a citizen, and so spoil the basin.**
   - Input: `?bowl=3` at 1280 by 900. Pick the Bishop's basin, run for 3.5 seconds and pause. Click the
     middle of the label, at (264, 338), twice.
   - Right: two pushes outward. README.md says that "a press on those words does push outward".
   - Seen: the first click lifts the piano movers, and the second sets them down. The clay doesn't
     move, and the page says "Someone has been set down on this bowl", which can't be undone. A single
     press that slides to (284, 332) does the same.
   - How often: on untended bowls 0 to 11, the label had a place in 975 frames. Some of its words would
     catch a citizen in 63 of them, on all twelve bowls, and its very middle would in 7.
2. **Pressing the blue mark, as the basin's caption says to, doesn't push the clay out.**
   - Input: `?bowl=7`. Pick the basin, run for 5 seconds and pause, so that the mark is at the back.
     Click the middle of the mark, at (490, 165), twice.
   - Right: the clay goes out, or the page doesn't ask for that press. It says "Push the clay out at the
     blue mark… Wait till the mark is at the back."
   - Seen: a nurse is lifted and then set down, which spoils the basin. In those same 975 frames, a
     press on the middle of the mark would catch someone in 859, miss in 113, dent inward in 3, and
     push outward in none.
3. **The picture asks for a setting down that spoils the basin.**
   - Input: `?bowl=7`. Pick the basin, and lift the cow.
   - Right: no call for weight. README.md says that for the basin "the advice is the thumb".
   - Seen: the blue mark says "Weight wanted here", while the caption below warns against setting her
     down. A click on those words spoils the basin. Bugs 1 and 2 both lead to this screen.
4. **In a short window, the picture cuts off the bulletin.**
   - Input: open the page at 1280 by 600, or at 844 by 390, as on a phone that's held sideways.
   - Right: all of "Nothing can go wrong, says mayor" shows.
   - Seen: it takes two lines, and the foot of the second is hidden behind the picture's frame.

### For the owner to decide

- **A pick can lose the count though the bowl meets the new order.** On `?bowl=1`, tend a porridge bowl
  to 3.5, pause, press O three times and pick the jug. The count is 0.0, the page says "Paused, so the
  count is held", and picking the porridge bowl again leaves 0.0. TICKET.md says that the count "carries
  on from where it was". README.md departs from that on purpose, so that a pot shows only turns that
  met its order. Which should win? If it's README.md, should the page warn first?
- **A fired pot can be lost after the page says "The order is filled."** Fire a jug at 3.4, and reload
  five seconds later: there's no pot and no back issue. If the tab is hidden just after the firing,
  nothing has been saved even a minute later. README.md names this gap. Should the firing save the pot?
- **Pressing "Lift the cow" a second time spoils the basin,** since it sets her down and doesn't put her
  back. The caption does warn of setting down, but the button looks like a switch.
- **A quick lift on a turning wheel changes the bowl's fate.** Bowl 7 flops at 73.6 seconds. Lift the cow
  at 5 seconds and put her back a quarter of a second later, and it flops at 65.5, with someone else
  blamed. That follows from her weighing nothing in the air, but README.md's rule reads as if a quick
  lift were free.

## 2027-01-08, second review, at ca2d67d

The code is as it was for the review above, so those four bugs stand, and I looked elsewhere.

**Tried on the released site, in headless Chromium,** on its own clock or a frame at a time: a restart
of the browser's graphics; two tabs that save at once; blocked storage; going away and coming back;
serving from a subfolder; Caps Lock, the number pad and a held Enter; two mouse buttons at once, and keys
during a press; double taps; keys and clicks while the paper comes in; the paper on small screens; a
thumb that's held for two turns; and forty bowls in a row, after which the heap was under 6 MB.

**Tried on the rules:** setting down on the words "Weight wanted here", and not on the mark. On untended
bowls 0 to 11, that lands within 30° of the mark in 2,932 of 2,977 frames, and adds to the pull in 3.

### Bugs, worst first

1. **After the browser's graphics restart, all two hundred citizens are invisible until a reload.**
   - Input: open `?bowl=7` with the canvas on the GPU, and have the GPU process restart, as it does when a
     driver is reset. I sent DevTools' `Browser.crashGpuProcess` to a Chromium that was started with
     `--use-angle=swiftshader --enable-unsafe-swiftshader --ignore-gpu-blocklist --enable-gpu-rasterization`.
   - Right: the whole picture comes back once the browser has restored the canvas. SPEC.md has the
     citizens on the rim, and the paper "circling" whoever took the last step.
   - Seen: the bowl comes back and play goes on, but the rim is empty, on that bowl and the next. The
     front page says "(circled)" under an empty ring, and a pot on the shelf is blank above its count.
     If the page was paused, the whole picture is blank. A reload brings the citizens back, at the
     cost of the bowl in hand and its count.
2. **Escape with Shift held makes the flash strobe.**
   - Input: `?bowl=7` with full motion, at speed 16. In the paper's first second, hold Shift and press
     Escape five times.
   - Right: one flash. README.md says that it "fires once for each front page, however often Escape is
     pressed".
   - Seen: the full-screen white flash starts six times in 0.8 seconds. Escape alone, or with Ctrl or
     Alt, gives one. A desktop browser may have its own use for Shift+Escape, which I couldn't try.

### For the owner to decide

- **A round bowl can be fired as a jug.** On `?bowl=1`, pick the jug, and hold the pointer down inside the
  back wall, at (480, 290), for 18 seconds of turning. Tend it to 3.0 and fire it. The whole wall is out
  by the same 20%, so the pot is red all round and has no spout to see, though a screen reader is told "A
  pot with a spout". It meets README.md's rule, but the ticket for orders wanted "any spout plain to see".
  Should a spout have to stand out from the clay beside it?
- **Two tabs can lose a back issue as well as a pot.** README.md's race is real. With a porridge bowl's
  and a jug's papers timed for the same millisecond, both were "No. 1", and only one pot and one back
  issue were kept. At 5, 20, 50 and 150 ms apart, both were kept, so a visitor is unlikely to meet it.
- **A key lift during a press ends as a setting down.** With the basin in hand, hold the pointer down on
  the clay, press 1, and let go without moving. The cow is set down by the thumb, which spoils the basin.
- **On a phone, the orders move under the finger.** At 390 by 844, picking the basin or leaving it shifts
  them by up to 36 pixels, and a button is 44 high. A quick double tap does no harm, but a second tap on
  the same place after 0.7 seconds changed the basin to the porridge bowl. A stray pick can lose the count.
