# Panic on the Rim

Two hundred tiny citizens live on the rim of a spinning clay bowl. When it leans they run for the
high side, which the wheel has carried off by the time they get there. When it flops, *The Daily
Revolution* circles whoever took the last step, and blames them for something that they really did.
Keep it steady for long enough, and you can fire it to fill an order.

It's a game to play in a browser, written in Stet. Stet's pages are experimental, and this one has
been tried only in Chromium.

## Starting it

Run this in the project's top folder, and then open http://127.0.0.1:8080. It needs Node 22.15 or later.

    stet run --watch

## A first game

This game fires a porridge bowl in under a minute. Use a private window, so that no earlier order is
remembered, and keep the pointer off the picture, since it would move the hand.

1. Open http://127.0.0.1:8080/?bowl=21, and press **P** within three seconds to pause the wheel. If the
   button already says "Resume", the page started paused, so leave it.
2. Press **4** to lift the strongwoman, **←** eight times to carry her round, and **↓** to set her down.
   Her weight now helps to balance the bowl.
3. Press **2** to lift the band, and **↓** to set it down where it was. That stops it marching for a while.
4. Press **P** to resume, and watch the count of steady turns under the picture. It reaches 3.0 in about
   25 seconds, and the page says "Fire it, or risk it for a better pot."
5. Press **F** before the count passes 3.5. Everyone climbs off, the bowl goes into the kiln, and a
   front page comes out whose headline begins "Porridge bowl survives despite".
6. Click "Throw the next bowl". Your pot is on the shelf, and the next order is the jug.

The crowd is chaotic, so who gets the blame depends on your screen and your timing. The rest is tested
at 4 to 240 frames a second. On other bowls, follow the page's advice as you go.

## How to play

- **Lift anyone** by dragging them, or by one click to lift and another to set down. The five persons
  of weight have buttons too. Time slows while someone dangles. They stay where they're put for
  fifteen seconds, and ordinary folk then call it home.
- **Put them back** with Escape. Lifting someone else, a canceled touch and leaving the window do that
  too. They keep their spot on the clay, their home and their errand, and carry on. If they were
  staying put after a landing, that ends when it would have.
- **Dent the clay** by pressing it: inward from the outside, and outward from the inside.
- **Change the speed.** On a slow wheel the citizens' plan works. On a fast one it's a disaster.
- **To calm the bowl,** carry whoever is marked "Move me" to the blue mark. The clay keeps getting
  softer, so no bowl lasts for ever. The most turns that one has lasted, whether it flopped or was
  fired, is the record in the banner, on any screen.
- **To win,** keep the bowl steady for three turns while it has what its order needs, and fire it.

The cow and the strongwoman are the visitor's ballast, so they never step and are never blamed.

The keys can do all that the pointer can, and are listed on the page. They dent only the side that
the wheel has brought nearest, and carry in steps of 15°. Tab reaches the speed and the orders.

A front page can be saved as a picture, and the browser keeps the last fifty headlines. An address
that ends in `?bowl=7` always starts with the same bowl. If the device asks for less motion, the
page starts paused and there's no flash. Otherwise the paper takes a second and a half to land, and
can't be put down sooner.

### Orders

| Order | What it needs |
|-|-|
| Porridge bowl | The wheel at 7 or faster |
| Jug | 7 or faster, and a spout: clay that the thumb has pushed out by 15% of the radius |
| Bishop's basin | 7 or faster, and nobody ever set down on this bowl. Putting back is forgiven |
| Rush job | 12 or faster |

You can pick any order while the bowl is in play. After a firing, the next bowl takes the next order,
and the fourth leads to the first. After a flop, the order stands. Each tab has its own order, and a
reload takes the one that was saved last. The rules of
[the count, the kiln and the shelf](#the-count-the-kiln-and-the-shelf) are below.

### The advice

- **The blue mark** shows whenever there's advice. Before a lift, it's where the one marked "Move me"
  will be wanted. For the Bishop's basin the advice is the thumb, and there's no mark while someone is
  held. That order has a "Put back" button then, since a phone has no Escape. Clay that has sagged past
  40% is pointed out.
- **"Push out here"** shows for the basin while the mark is at the back, and the caption says to wait
  for it. A press on those words or on the mark then pushes outward on the mark's side, whoever is
  standing there, and pointing there names nobody. It keeps to that side if it slides, until it leaves
  the clay. A push moves the mark, so it can be repeated where it was, until the pointer goes elsewhere
  or the wheel has turned for two seconds. Any other press is an ordinary one.

## Limits

- A reload before the paper comes out loses a firing, as it would a flop.
- A browser has no lock on its storage, so two tabs that save within a few milliseconds of each other
  can lose a pot or a back issue.
- A wall that's pushed out all round counts as a spout.
- A second press of a "Lift" button sets down, and so does ending a press during which a key lifted
  someone. Either spoils the basin.
- When "Push out here" isn't showing, a press on the blue mark can lift someone.
- A count that's lost by picking an order while one of its needs is lacking is put down to the earlier
  turns, once that need is mended.
- The bulletin can be clipped in a short window.
- On a phone, the orders can shift when one is picked.

## The rules, and what is proved or only tested

The proofs are about the game's rules, and not the page around them. Whether a click or a key becomes
a lift, a press, a pick or a firing is only tested, and so is how things are drawn, worded and saved.
The simulated visitors below act on the bowl directly, so they never lift anyone by mistake. None of
the proofs below rules out a crash.

A *tick* is one step of the bowl's time, of up to 20 ms. A bowl is *standing* while it's in play, even
if it's paused. A *party* is whoever is lifted together: the band, the piano movers, or one person.

### The bowl

**The wobble comes from the clay's shape and the crowd's weight.**
- Proved: a bowl starts level and still. In each tick it rocks like a damped spring, and only two things
  pull on it: the clay, by how far out each part stands, and the citizens, by their weight and place.
  Someone in the air weighs nothing. The wheel and the clay's wetness only turn that pull and scale
  it. rules/wobble.stet states this law.
- Only tested: that the bowl keeps the visitor's time, how far the wheel turns, how the clay strains,
  sags and dents, and the constants and geometry that the law shares with the code. A round, empty bowl
  stays level, twice the dent gives twice the lean, and a cow cancels a bulge of her own weight.
- Checked as it runs: the clay's wall is always made of 48 panels.

**A thoughtful visitor can calm it.** Only tested, by a simulated visitor who uses the hand at 10 to
240 frames a second and aims a little late, and once by the pointer on the page itself. That's at the
usual seven turns a minute. From about ten, the advice alone loses most bowls.
- Taking the advice every four seconds from the start keeps each of eight bowls up for a minute and a
  half. Left alone, they all flop sooner.
- Left alone, bowls 0 to 11 each flop within two minutes, and their median life is 45 to 75 seconds.
  That same advice outlasts each one, and at least triples the median.
- Taking it every two seconds ends a panic, and putting the same people on the wrong side wrecks the
  bowl.
- The advice is no guarantee, since the crowd is chaotic. A visitor who first watches for twelve
  seconds, and then takes it every four, loses about one bowl in ten. The test allows three in twelve.

### The count, the kiln and the shelf

**The count is of steady turns in a row.** A bowl is *steady* while it leans by under 3° and has what
its order needs. The count and the lean are both shown in tenths, rounded down.
- Proved: a tick adds its turning to the count if the bowl is steady at both ends of it, and otherwise
  sends the count to zero. Nothing else adds to it. A flop and a new bowl each clear it.
  rules/turning.stet states this.
- Proved: lifts, dents and the speed reach the count only through the turning that follows. It's only
  tested that a pause stops the turning, and so holds the count, whatever they do to the bowl meanwhile.
- Proved: whoever is set down is remembered until the next bowl, and putting back marks nobody.

**Picking an order never raises the count.**
- Proved: picking a different order, paused or not, keeps just the latest run of counted turns that met
  that order too, which may be none. If the bowl lacks what that order needs, the count goes to zero.
  Picking the old order again doesn't bring back what was lost.
- So three turns at 7 can't be made a rush job by moving the slider to 12 and picking it. If the last
  two were made at 12, those two are kept. The same goes for a late spout.
- Proved: picking the current order changes nothing, and nor does any pick on a bowl that isn't standing.
- Proved: just after a pick that lowers the count that's shown, the remark beside it says what the bowl
  lacks, or else "The earlier turns didn't meet this order."
- Only tested: that the page prints those words, that no other pick brings them, and how long they stay.
  That's until the wheel has turned for three seconds, a different order is picked, or the bowl flops
  or is fired. They're the bowl's seconds, which a pause stops and a lift slows.

**A pot reaches the shelf only if its bowl met the order for the turns shown, and it has that shape.**
- Proved: the count is never more than the steady turns that this bowl has made in a row for the order
  in hand, whatever was picked along the way.
- Proved: a standing bowl can be fired if it has what its order needs and a count of three or more.
  Any other try changes nothing, and nothing but firing makes a pot. So a paused bowl that has lost a
  need can't be fired, but if that's put right before the wheel turns, it can be, with the count it had.
- Only tested: that the page says what's lacking, and that a refused firing leaves the page paused. A
  firing resumes it, and puts back whoever is held.
- Proved: the pot has that bowl's order, its count in tenths, rounded down, and its clay as it was when
  fired, with any last-moment dents.
- Proved: the shelf has a place for each order, and a pot that's offered takes it if it's empty or has a
  pot that shows fewer tenths. Otherwise the older pot stays, even on a tie. No other place changes.
- Only tested: that the paper, the shelf and the next bowl go by the order that the pot was fired for;
  that the pot, its back issue and the next order are saved when the paper comes out; that the pot is
  offered once, to the newest saved shelf; what survives a reload or a spoiled shelf; and how a pot is
  drawn.

**Each order can be filled.** Only tested, on bowls 0 to 11, at 10 to 240 frames a second.
- Left alone, at most one of the twelve can be fired. With the advice every four seconds, each can be
  fired as a porridge bowl within a minute, and ten or more as a jug.
- A press a second fills the basin on nine or more. That visitor pushes out at the mark and presses in
  across from it by turns, though the caption advises only the push. The keys alone fill as many, at 60
  frames a second. Clicking only "Push out here" is tested on one bowl, at four frames a second.
- Settling on a slow wheel, with the advice every two seconds, fills eight or more rush jobs.

**Orders never touch the clay, the wobble or the crowd.**
- Proved: picking an order changes nothing but the order, the count and the remark on it. What a frame
  does to a standing bowl depends only on that bowl, the hand and the time.
- Only tested: that bowl 7 flops at the same moment whichever orders are picked, with everyone in the
  same places and the same headline.

### The paper

**The paper blames whoever took the last step.**
- Proved: a front page is up only for a bowl that has flopped or been fired, and nothing on that bowl
  changes from then until the paper is put down. The accused is a citizen of that bowl, and
  nobody's last step is later than theirs, to the millisecond. Nothing that the visitor does counts as
  a step.
- Only tested: that those whose feet fall in the same millisecond draw fair lots, and that the name
  and the circle on the page are the accused's.
- Only tested: that the cow and the strongwoman never step, and so aren't blamed.
- Only tested: that a firing's paper says that the bowl survived despite the accused, and that its
  words, bulletins and sound don't suggest a flop.

**Every charge is something that the accused did on their own feet.** Being lifted or carried is
never one. After any lift, the paper denies that a hand carried people about.
- Proved: the headline's charge is on the accused's record, which lists what they've done on this bowl.
  It starts with climbing on. Each step adds just the deeds that it amounts to, and standing still adds
  none.
- Proved: nobody is charged with another trade's errand, such as a nun with moving the piano. People set
  off for where their errand says: a runner aims within 60° of where the high side is at that moment.
  Every step takes them nearer to the spot that they aimed for.
- Proved: a step is "downhill" just when the bowl leans by a degree or more, and the step ends nearer
  the low side. "Ran for high side, reached low side" is the last step of such a run, in the low half
  of such a bowl.
- Proved: nothing that the visitor does adds to a record, though a lift is remembered until the next
  bowl. While the bowl stands, those in the air are exactly the party in the hand.
- Only tested: that the slope, dents and strain that the citizens feel are the bowl's own; what counts
  as turning round, defying the wheel or treading on bad clay; that "The accused also" lists the rest
  of the record; and the words and figures that are printed. The editor's epithets and the quotes
  are made up.

### The townsfolk

**Lifting someone and putting them straight back changes nothing about where anyone goes.**
- Proved: neither a lift nor putting back changes anyone's spot, home or plan, which includes when
  they'll stop staying put. Nor do those change while they're in the air.
- Only tested: that the rest of that bowl goes just as it would have, if no time passes during the lift,
  as in a pause. On a turning wheel the bowl misses their weight, so even a short lift can change
  when it flops and who is blamed.
- Only tested: that Escape, a canceled touch and leaving the window each put back.

**Everyone climbs out unhurt, and nobody goes into the kiln.**
- Proved: a town always has the same two hundred people, and each new bowl starts with all of them on
  their feet and their records cleared. It takes a later bowl number, and the wheel keeps its speed.
- Only tested: that the next bowl does come, that it has a new shape, and that everyone is in the
  picture throughout and gets out of the mud.
- Proved: nobody is left in the air on a fired bowl. Climbing off is only drawn, so it's nobody's last
  step, and it's only tested that they're all on the bench before the kiln comes.

**The band keeps formation, the piano lags, and officials go where the trouble was.**
- Proved: the band's members keep their distances round the rim, and are lifted together. So do
  the piano movers. A haul of the piano heads for a spot half a lap from the high side, and an
  official's chase for a low side that was reported earlier.
- Only tested: that they do set off, how late the officials are, and that a party is drawn in
  formation while it's carried.
- Only tested: that the piano gets there. While fifty or more are in a panic on untended bowls, it
  averages at least 130° from their mean direction, at each speed from 7 up. A slower wheel is left
  out: at 4 and 5 it averages under 60°. On most bowls, a late visitor is advised to carry it.

### The page

**Doing what the page advises for the basin never lifts anyone or sets anyone down.**
- Proved: the only advice that's worked out for the basin is the thumb, and there's none while someone
  is held. That the picture and the captions follow it is only tested.
- Only tested, on twelve bowls with their crowds, on a phone and a wide screen: a press on "Push out
  here" or its mark pushes outward and lifts nobody, even if it slides or is repeated.

**Every picture comes back whole after the browser's graphics restart,** paused or not, and the bowl and
its count are as they were. Only tested, by test/graphics-restart.mjs. It crashes Chromium's GPU process,
on a software GPU, and compares the bowl, a flop's front page, its clipping and a shelved pot with those
of an undisturbed page. It also acts out canvases that are lost alone, or restored after the rest.

**The dots swell where the clay strains.** Only tested.

**The flash fires once for each front page,** whatever is pressed or held. Only tested, with Escape under
every mix of Shift, Ctrl, Alt and Meta, wherever Tab has put the focus. A test can't see the flash itself,
so it counts the times that Chromium starts its animation.

**Sound that's off is silent.** Only tested. A test can't hear, so it takes the loudspeaker's place,
and counts the notes that start. One that has already started plays to its end.

## Working on it

    stet prove              # proves the claims
    stet test               # runs the tests, of which the page's own need Chromium
    stet test --scripts     # also runs the script that restarts Chromium's graphics
    stet release            # writes the site to site/dist

To run the graphics script alone, build the site first:

    stet build
    SITE=site/tmp/site test/graphics-restart.mjs

The code is in site/src.

- rules/ has the town, the clay and the editor, with no vars or views. Begin at bowl.stet, and then
  show.stet, which takes a bowl to a flop or a firing. orders.stet has the count. wobble.stet,
  formation.stet, turning.stet and handling.stet are only for proofs.
- scene/ works out the picture, down to each dot, without a browser. gesture.stet says what a press, a
  slide and a release do.
- press/ puts the picture on a canvas. shop.stet has the printer that the views share.
- views/ has the page's markup.
- Beside those folders, the page's state is in session.stet for the show, hand.stet for the visitor's
  hand, adviser.stet for the advice and saves.stet for what the browser keeps. clock.stet runs each
  frame, keys.stet has the keys, and sound.stet has the band's music.
- The tests share rules/fixtures.tests for where they begin, rules/visitors.tests for the simulated
  visitors, and helpers.tests for working the page.

Spec functions, and the tests' models and figures, look like copies of the code. Keep them apart from
it, or one slip would change both.

Of Stet's parts the page uses the look, icons, dialog, shortcuts and data_table. It leaves tooltips, which
attach to elements, since the name tags follow figures on a canvas. It leaves toasts, since the
bulletin is a standing headline and not a passing notice. The orders are plain buttons, since
stray arrow keys would change a row of radios and could lose the count.
