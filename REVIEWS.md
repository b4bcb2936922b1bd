# Reviews

## 2027-01-09, at dd8b24c

### What was tried

The built page, in Chromium, by mouse, touch and keys, in windows from 320 by 320 to 1280 by 800:

- Changing the mountain and then playing the cliff through, refusals, Escape in each dialog, and double
  presses of Next cliff, Play it, Start again and Change mountain.
- Full storage, two tabs, reloads, Back to an earlier page, odd names, and an input method.
- About 3,300 random steps across two tabs, with no panic, stuck block or draft lost in a reload.
- 60 links and 30 new cliffs with seven faults, each of which opened within a second.

Throwaway tests also judged 560 more made cliffs by the slow model, and found no flaw. A separate search
of 25,500 wild seeds, for a refused crack whose line crosses all of the rock, found the bug below.

### Bugs

1. **A new wild cliff, or a made one, can refuse a crack that runs straight from the sky to the foot of
   the cliff, and take a star for it.**
   - **Input:** open `/?cliff=7-1001`, and press crack D before any slide. It's not just an old link:
     "7 faults" deals this cliff too, since `deal_site(1001, 7)` keeps its seed.
   - **Right answer:** the cliff isn't dealt. The spec lets a block slide along a crack that "runs
     unbroken across the section", and the bar says to find the one that "runs straight from edge to
     edge". README.md gives `3-7`, which has the same flaw, as a cliff that wouldn't be dealt now.
   - **What it did:** D is one upright line from the turf to the bottom edge, and crosses B with no jog.
     The bar says "Crack D won't budge. A later crack has cut it", and the third star is lost. Two short,
     unlettered pieces lie to either side, and only show as D's once it has been pressed.
   - The workshop accepts the same cliff, an earthquake at a time. Its link is
     `/?cliff=mAAPpAQAAAgruBQYKAwYCCQMKAAkDCgMJWwsBCXYLBQk_Bf8.2248965577`.
   - It's rare. Along the right slides, the search found a line that passes straight through a fault
     that cuts it in 5 of 2,500 seeds with seven faults, 4 of 8,000 with five, and none of 15,000 with
     four. Crack G in `7-1335` and in `7-1372` are two more, though those end where they meet another
     crack at the surface.

### For the owner to decide

Each of these was seen, and may be deliberate.

- **Some changes of mountain are refused,** though the ticket says that choosing one moves the draft.
  From Crossbones Cove, (380, left, 3 down) and (430, left, 1 up) can't go to Giant's Stair. The refusal
  says "Undo it", but that also takes back every later earthquake, and there's no Redo.
- **A wild mountain can be lost by trying another.** From `?cliff=5-4242`, make an earthquake, change to
  Liar's Ledge, press Play it, and return to the workshop. Echo Scar is no longer offered, and the
  address has been replaced, so a maker who didn't keep its link can't get it back.
- **A draft with no earthquake loses its name and its chosen mountain, with no question.** From Thunder
  Gap, name it, change to Midnight Wall, go back to the last cliff, and enter the workshop again.
- **Trying out a draft drops the unfinished cliff, with no warning.** Mend a crack of cliff 9, make a
  draft of two earthquakes, press Play it and take a hint. Cliff 9 then opens fresh.
- **Other refused cracks can look straight, and cost a star:**
  - B in `3-7`, whose link is kept on purpose.
  - G in cliff 9, after F has been slid three steps up.
  - A crack whose line reaches the open sky at another crack's bare face, with the rest of it off to one
    side, as B does in `4-87`. Roughly one four-fault seed in twenty has one along its right slides.
- **A wild link that's cut short opens another cliff without saying so,** as `5-42` does for `5-4242`.

## 2027-01-09, at 33521c5

A second review, which looked where the first didn't. The code is the same, so the bug above still stands.

### What was tried

The built page, in Chromium, by mouse, simulated touch and keys:

- Double presses on the cards and the backdrop of a dialog, keys behind a dialog, keys with Ctrl, Alt or
  Shift, and keys after the focused button has gone.
- Windows from 60 high to 3840 by 2060, larger default fonts, a resize during a drag, letting go outside
  the canvas, and a reset of the browser's graphics.
- Storage that's blocked altogether, damaged stars, stars won in two tabs, editing the middle of a full
  name, ten odd addresses, and three replays wound from end to end.

A throwaway native build of the rules also made about 17,000 wild cliffs with seven faults, and 19,000
made ones with cracks out to the edges. None panicked or hung, and the slowest wild one, `7-85882`, opens
in the page in under two seconds. Along the made ones' right slides, every unmended crack had a tag, and a
press on the middle of an unbroken crack's tag always picked that crack.

### Bugs

1. **A double click on a cliff's card can lose the third star there, and wipe the unfinished cliff.**
   - **Input:** at 1280 by 800, open `/?cliff=2` and press A, ↓ three times and Enter, which mends a crack.
     Open Cliffs, and double-click the middle of Gannet Head's card. Then go back to Crossbones Cove.
   - **Right answer:** as after a single click. Gannet Head opens with all three stars to win, and
     Crossbones Cove carries on with "1 slide". The player chose no crack, and README.md says that looking
     at another cliff doesn't drop the unfinished one.
   - **What it did:** Gannet Head opens with "Crack C won't budge", and its third star is lost. Crossbones
     Cove is back at "0 slides", and its work can't be got back.
   - Of the eight cards from cliff 2 on, pressed in the middle, the star is lost at Gannet Head and Midnight
     Wall at that size. At 390 by 844, a double tap loses it at Three Widows, Giant's Stair and Gannet Head.

2. **After the browser resets its graphics, the cliff is gone, and playing on doesn't bring it back.**
   - **Input:** open `/?cliff=2` in a Chromium whose canvas is accelerated, and restart its GPU process, as
     a driver's reset would. Here that was `--use-angle=swiftshader --ignore-gpu-blocklist`, and the
     DevTools command `Browser.crashGpuProcess`. The canvas gets `contextlost` and then `contextrestored`.
   - **Right answer:** the cliff is drawn again, since the game goes on and can't be played unseen.
   - **What it did:** the canvas is blank, with no message. After a nudge and Restart it has only trees
     and letters, with no sky, rock, cracks or trail. Resizing the window brought them back.

3. **With a large default font, the bar's words run out of the window.**
   - **Input:** set the browser's font size to 24 pixels, Chromium's "Very large", and open `/?cliff=9` at
     1280 by 800.
   - **Right answer:** the remark and the score can be read, since they say what to do next and how the stars stand.
   - **What it did:** the remark is a narrow column that spills over the rock and off the foot of the
     window. The count of breaks and slides is out of view, and the page doesn't scroll. At 390 by 844, the
     workshop's Let go and Play it also run past the edge.

### For the owner to decide

Each of these was seen, and may be deliberate.

- **Following How to play can cost a star.** It says to find the straight crack and drag a block along it,
  and never to touch the crack first. At 390 by 844 in cliff 2, a drag along A from pixel (214, 499), on its
  right block, is taken as picking B. From most other places it only says "Pick a crack first".
- **Restart wipes a half-mended cliff with no question,** and Undo doesn't bring it back. On a phone it's an
  unlabelled icon 5 pixels from Hint, much as Start again was before the last ticket.
- **In a large window, the outer part of a crack's tag doesn't pick it.** In cliff 7, a click on A's tag
  gets "Pick a crack first" just over halfway out from its middle at 3840 by 2060, and near its rim at
  2560 by 1340.
- **A resize during a drag throws the block.** In cliff 2, a block held 2 steps down went to 9 when 390 by
  844 became 844 by 390, and lifting the finger counted that slide. A real phone may cancel the touch.
- **Typing into a name that's full drops its last letters.** Adding `xyz` before `The Great Wall of
  Dinosaur End` loses `End`, without a word.
- **A made cliff's tags can overlap on a phone,** as B partly covers A at 320 by 568 in
  `/?cliff=mAAAaAAABAwoJBwMKIwv_.1249487112`.
