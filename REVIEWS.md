# Reviews

## 2027-01-08, at 2665a61

**Tried in Chromium:** the basin's advice by pointer; the keys with the slider or the table in focus;
a drag that ends off the picture; the slider and Escape during a flop; two tabs; full storage; sixty
issues and their sorting; the clipping; odd `?bowl=` values; dark mode; and small and short screens.
I didn't provoke README.md's case of two tabs that save within a few milliseconds.

**Tried on the rules:** 100 bowls of random lifts, dents, speeds, picks and firings, 32 of them fired,
against a separate tally of the count and of who moved last. The count, the firings, the pots and the
accused all agreed. Untended bowls flopped at each speed tried, from 2 to 16.

Below, the page starts paused, as it does with less motion, and runs at four frames a second. A place
is in the picture's own 960 by 720.

### Bugs, worst first

1. **A press on "Push out here" can lift a citizen, and so spoil the basin.**
   - Input: `?bowl=3` at 1280 by 900. Pick the Bishop's basin, run for 3.5 seconds and pause. Click the
     middle of the label, at (264, 338), twice.
   - Right: two pushes outward. README.md says that "a press on those words does push outward".
   - Seen: the first click lifts the piano movers, and the second sets them down. The clay doesn't
     move, and the page says "Someone has been set down on this bowl", which can't be undone. A single
     press that slides to (284, 332) does the same.
   - How often: on untended bowls 0 to 11, the label had a place in 975 frames. Some of its words would
     catch a citizen in 63 of them, on all twelve bowls, and its very middle would in 7.
2. **Pressing the blue mark, as the basin's caption says to, doesn't push the clay out.**
   - Input: `?bowl=7`. Pick the basin, run for 5 seconds and pause, so that the mark is at the back.
     Click the middle of the mark, at (490, 165), twice.
   - Right: the clay goes out, or the page doesn't ask for that press. It says "Push the clay out at the
     blue mark… Wait till the mark is at the back."
   - Seen: a nurse is lifted and then set down, which spoils the basin. In those same 975 frames, a
     press on the middle of the mark would catch someone in 859, miss in 113, dent inward in 3, and
     push outward in none.
3. **The picture asks for a setting down that spoils the basin.**
   - Input: `?bowl=7`. Pick the basin, and lift the cow.
   - Right: no call for weight. README.md says that for the basin "the advice is the thumb".
   - Seen: the blue mark says "Weight wanted here", while the caption below warns against setting her
     down. A click on those words spoils the basin. Bugs 1 and 2 both lead to this screen.
4. **In a short window, the picture cuts off the bulletin.**
   - Input: open the page at 1280 by 600, or at 844 by 390, as on a phone that's held sideways.
   - Right: all of "Nothing can go wrong, says mayor" shows.
   - Seen: it takes two lines, and the foot of the second is hidden behind the picture's frame.

### For the owner to decide

- **A pick can lose the count though the bowl meets the new order.** On `?bowl=1`, tend a porridge bowl
  to 3.5, pause, press O three times and pick the jug. The count is 0.0, the page says "Paused, so the
  count is held", and picking the porridge bowl again leaves 0.0. TICKET.md says that the count "carries
  on from where it was". README.md departs from that on purpose, so that a pot shows only turns that
  met its order. Which should win? If it's README.md, should the page warn first?
- **A fired pot can be lost after the page says "The order is filled."** Fire a jug at 3.4, and reload
  five seconds later: there's no pot and no back issue. If the tab is hidden just after the firing,
  nothing has been saved even a minute later. README.md names this gap. Should the firing save the pot?
- **Pressing "Lift the cow" a second time spoils the basin,** since it sets her down and doesn't put her
  back. The caption does warn of setting down, but the button looks like a switch.
- **A quick lift on a turning wheel changes the bowl's fate.** Bowl 7 flops at 73.6 seconds. Lift the cow
  at 5 seconds and put her back a quarter of a second later, and it flops at 65.5, with someone else
  blamed. That follows from her weighing nothing in the air, but README.md's rule reads as if a quick
  lift were free.
