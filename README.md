# Panic on the Rim

Two hundred tiny citizens live on the rim of a spinning clay bowl. When it leans they run for the
high side, which the wheel has carried off by the time they get there. When it flops, *The Daily
Revolution* circles whoever took the last step, and blames them for something that they really did.

It's a web page, written in Stet. Stet's pages are experimental, and this one has been tried only in
Chromium.

    stet run --watch    # serves it at http://127.0.0.1:8080, and needs Node 22.15 or later
    stet test           # the page's own tests need Chromium
    stet prove
    stet release        # writes the site to site/dist

## How to use it

- **Lift anyone** by dragging them, or by one click to lift and another to set down. The five persons
  of weight have buttons too. Time slows while someone dangles. They stay where they're put for
  fifteen seconds, and ordinary folk then call it home.
- **Dent the clay** by pressing it: inward from the outside, and outward from the inside.
- **Change the speed.** On a slow wheel the citizens' plan works. On a fast one it's a disaster.
- **To calm the bowl,** carry whoever is marked "Move me" to the blue mark. The clay keeps getting
  softer, so the score is how many turns it lasts.

The keys are listed on the page. A front page can be saved as a picture, and the browser keeps the
last fifty headlines. An address that ends in `?bowl=7` always starts with the same bowl. If the
device asks for less motion, the page starts paused and there's no flash.

## The rules that it keeps

**The paper blames whoever took the last step.** Proved: while a front page is up, the accused is a
citizen of that bowl, and nobody's last step is later than theirs. Being lifted or set down doesn't
count as a step. Of feet that fall in the same millisecond, any may be chosen. Only tested: that the
steps are timed rightly, and that the name and the circle on the page are the accused's.

**The headline reports something that the accused did.** Proved: a charge is always a deed on the
accused's record. A step adds to that record exactly the deeds that it amounts to, a lift adds
nothing but the dangling, and nobody's record changes in a tick in which they stand still. Only
tested: what a step amounts to, such as "downhill" or "on a dent", the errand that it's put down to,
and the words and figures that are printed. The editor's epithets and the quotes are made up.

**Everyone climbs out unhurt.** Proved: a town always has the same two hundred people, and each new
bowl starts with all of them on their feet and their records cleared. Only tested: that they're all
in the picture throughout.

**The wobble comes from the clay's shape and the crowd's weight.** Only tested. The bowl is a damped
spring, and those two pulls are all that drives it. A round, empty bowl stays level. Twice the dent
gives twice the lean. In sixteen bowls of sixteen, a simulated visitor who takes the page's advice
keeps the bowl up for a minute and a half, and putting the same people on the wrong side wrecks it.

**The dots swell where the clay strains, the band keeps formation, the piano makes for a spot half a
lap behind the crowd's, and officials go where the trouble was.** Only tested.

No test listens to the sound, or watches the flash.

## The code, in site/src

- rules/ has the town, the clay and the editor, with no vars or views. Begin at bowl.stet.
- scene/ works out the picture, down to each dot, without a browser.
- press/ puts that on a canvas.
- views/ has the page, session.stet has its state, and keys.stet and sound.stet are what they say.

Of Stet's parts it uses the look, icons, dialog, shortcuts and data_table. It leaves tooltips, which
attach to elements, since the name tags follow figures on a canvas. It leaves toasts, since the
bulletin is a standing headline and not a passing notice.
