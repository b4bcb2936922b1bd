# Reviews

## 2027-01-09, at dd8b24c

### What was tried

The built page, in Chromium, by mouse, touch and keys, in windows from 320 by 320 to 1280 by 800:

- Changing the mountain and then playing the cliff through, refusals, Escape in each dialog, and double
  presses of Next cliff, Play it, Start again and Change mountain.
- Full storage, two tabs, reloads, Back to an earlier page, odd names, and an input method.
- About 3,300 random steps across two tabs, with no panic, stuck block or draft lost in a reload.
- 60 links and 30 new cliffs with seven faults, each of which opened within a second.

Throwaway tests also judged 560 more made cliffs by the slow model, and found no flaw. A separate search
of 25,500 wild seeds, for a refused crack whose line crosses all of the rock, found the bug below.

### Bugs

1. **A new wild cliff, or a made one, can refuse a crack that runs straight from the sky to the foot of
   the cliff, and take a star for it.**
   - **Input:** open `/?cliff=7-1001`, and press crack D before any slide. It's not just an old link:
     "7 faults" deals this cliff too, since `deal_site(1001, 7)` keeps its seed.
   - **Right answer:** the cliff isn't dealt. The spec lets a block slide along a crack that "runs
     unbroken across the section", and the bar says to find the one that "runs straight from edge to
     edge". README.md gives `3-7`, which has the same flaw, as a cliff that wouldn't be dealt now.
   - **What it did:** D is one upright line from the turf to the bottom edge, and crosses B with no jog.
     The bar says "Crack D won't budge. A later crack has cut it", and the third star is lost. Two short,
     unlettered pieces lie to either side, and only show as D's once it has been pressed.
   - The workshop accepts the same cliff, an earthquake at a time. Its link is
     `/?cliff=mAAPpAQAAAgruBQYKAwYCCQMKAAkDCgMJWwsBCXYLBQk_Bf8.2248965577`.
   - It's rare. Along the right slides, the search found a line that passes straight through a fault
     that cuts it in 5 of 2,500 seeds with seven faults, 4 of 8,000 with five, and none of 15,000 with
     four. Crack G in `7-1335` and in `7-1372` are two more, though those end where they meet another
     crack at the surface.

### For the owner to decide

Each of these was seen, and may be deliberate.

- **Some changes of mountain are refused,** though the ticket says that choosing one moves the draft.
  From Crossbones Cove, (380, left, 3 down) and (430, left, 1 up) can't go to Giant's Stair. The refusal
  says "Undo it", but that also takes back every later earthquake, and there's no Redo.
- **A wild mountain can be lost by trying another.** From `?cliff=5-4242`, make an earthquake, change to
  Liar's Ledge, press Play it, and return to the workshop. Echo Scar is no longer offered, and the
  address has been replaced, so a maker who didn't keep its link can't get it back.
- **A draft with no earthquake loses its name and its chosen mountain, with no question.** From Thunder
  Gap, name it, change to Midnight Wall, go back to the last cliff, and enter the workshop again.
- **Trying out a draft drops the unfinished cliff, with no warning.** Mend a crack of cliff 9, make a
  draft of two earthquakes, press Play it and take a hint. Cliff 9 then opens fresh.
- **Other refused cracks can look straight, and cost a star:**
  - B in `3-7`, whose link is kept on purpose.
  - G in cliff 9, after F has been slid three steps up.
  - A crack whose line reaches the open sky at another crack's bare face, with the rest of it off to one
    side, as B does in `4-87`. Roughly one four-fault seed in twenty has one along its right slides.
- **A wild link that's cut short opens another cliff without saying so,** as `5-42` does for `5-4242`.
