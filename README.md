# Mend the Broken Mountain

A puzzle for the browser. A line of fossil footprints vanishes into a cliff that earthquakes have
jumbled. Slide its blocks back along their faults, latest break first, until the trail runs
unbroken. The cliff then replays its history, and the creature strolls across. You can also break a
mountain of your own, and send it to a friend.

It's written in Stet, and draws on a 2D canvas. Stet's pages are experimental, and this one has only
been tried in Chromium.

    stet run --watch                 # serves it at http://127.0.0.1:8080
    stet prove                       # proves the claims
    stet test                        # runs the tests, many of them in Chromium
    stet test --scripts              # and the scripts in test/, which need Python
    stet release                     # writes the site to site/dist

## How to play

1. Find the crack that runs straight across the cliff. The older ones have jogs in them.
2. Touch that crack first, so that it lights up. Until then, a press near any crack picks that one, even
   if you meant to drag.
3. Drag the rock on either side along it until the layers meet, and let go. It turns gold if you're
   right.
4. Look again, since an older crack has just become straight.

With a keyboard, press a crack's letter, then ↑ or ↓, and Enter to let go. Escape puts the block
back, Ctrl+Z undoes a slide, and H gives a hint.

There's a star for mending a cliff, one for using a single slide for each fault, and one for never
picking a broken crack that's still unmended, or taking a hint. A slide that's undone still counts.

Nine charted cliffs go from one fault to seven. Wild ones are made up on the spot, and the address of
one, such as `/?cliff=5-4242`, opens the same cliff for anyone. Choosing the cliff that you're already
at goes back to it as it was, unless it's mended.

### Taps, hints and pointing

- **A tap picks a crack, and slides nothing.** In any window, a press that never gets more than 8 CSS
  pixels from where it went down is a tap. So is one that stays within 13 units, of a section that's
  1,000 across, and pulls the block less than half a step, which is more room in a large window. Any
  other press is a drag, even if it comes back, so a finger can slide a single step in a small window.
- **A double click or tap that closes a dialog does just what a single one does.** For 0.6 seconds
  after a click in a dialog or on its backdrop, a press within 24 pixels of it, or 48 for a finger, is
  ignored, unless the same thing is still there. A later press works, and so does one elsewhere, which
  ends the double click.
- **A hint first puts back any block that's held,** as Escape does, even one that's held at home. It
  costs the third star, and never counts a slide.
- **Pointing lights the tag of the crack that a press would pick.** At a crossing, that favors the
  unbroken one.

### Break your own

The list of cliffs begins with a workshop, which starts with the mountain of the cliff that you're at,
whole.

1. Draw a line across the rock. It snaps to the nearest of the seven leans. Drag the line to move it,
   or one of its knobs to turn it.
2. Drag the rock on either side, 1 to 4 steps along the line. The line and the bar show whether that
   would be fair.
3. Let go, and that's an earthquake. A tap, Escape or no steps makes none.

With a keyboard, ← and → lay a line and move it by 10 units, or by 1 with Shift. Q and E turn it, ↑ and
↓ slide the block, and Enter lets go. Escape puts the block back, or rubs out the line if none is held.
The line can be moved while a block is held by keys or buttons, to hunt for a place where it's fair.
Unlike in the game, a press puts such a block back, so that a tap never makes an earthquake.

- **A cliff has seven earthquakes at most, and no more than two in a row with the same lean.**
- **An earthquake is refused unless the cliff would pass all five checks of a new wild one.** The
  rock goes back, the line stays, the bar says why, and any crack at fault is marked in red. That can
  be the new crack, if mending the others would leave it looking straight.
- **Surprise me** adds one fair earthquake, or says within two seconds that it found none. Anything else
  that you do to the rock or the line calls the search off.
- **Undo** takes back the latest earthquake, and rubs out any line. As in the game, if a block is being
  held away from where it was, Undo only puts that back.
- **Start again** gives the whole mountain of the cliff that was last open, with no name. It can't be
  undone, so it asks first if the draft has an earthquake. Saying no, or Escape, keeps the draft.
- **Change mountain** offers the nine charted mountains, and that of the cliff that was last open if
  it's another. The draft's own is marked, if it's there. Choosing one gives the draft its outline,
  scenery, stripes and creature. The name, the earthquakes and the line stay, and a block that's held
  goes back. Undo doesn't take the change back.
- **A mountain is refused unless each of the draft's earthquakes would have been accepted there.** The
  choice stays open, and names the first earthquake that wouldn't. A refusal, closing the choice or
  choosing the draft's own mountain changes nothing, and leaves a block held.
- **Opening that choice, or Start again's question, calls off Surprise me,** so that no earthquake is
  added behind it.
- **A name** has up to 30 characters, counted as a reader would, so a flag or a letter with its accents
  is one. Any more are cut off. One that's empty or all spaces shows as "Nameless Crag".
- **A made cliff is played like any other,** but its stars aren't saved, and once it's mended "Break
  your own" takes the place of "Next cliff".

### Links

Every cliff has "Copy link", and so does a draft with an earthquake. If the browser won't copy, the link
is shown to be selected. A made cliff's link holds its mountain, earthquakes and name, in a form that
can't be read at a glance, though it's no secret from someone who decodes it.

A link that can't be read, has been cut short, or holds a cliff that the workshop would have refused at
any of its earthquakes, opens what the page would with no cliff named. The bar says that the link didn't
work, until the next move. The fifth check of fairness doesn't count there: links, kept drafts and kept
cliffs aren't held to it.

### What the browser keeps

It keeps one draft from the workshop: its mountain, earthquakes and name, but not the line.

- Entering the workshop goes back to the draft if it has an earthquake, and otherwise starts a new one.
  A reload in the workshop stays there, with the draft as it was.
- Nothing done in the workshop touches the unfinished cliff or the stars.
- A draft that's damaged, or that no link could hold, is ignored. One that only fails the fifth check
  comes back, and can be played, copied and undone. A further earthquake or another mountain has to
  pass it.
- Tabs that are in the workshop share the draft, and each shows the others' changes.
- If the browser can't save the draft, the bar says "Not saved", and work goes on.

It also keeps your best stars at the charted cliffs, and one unfinished cliff, charted, wild or made:
the last at which you slid, undid a slide or lost the third star.

- It keeps that cliff's rock, its count of slides, the lost star and every step of Undo. It doesn't
  keep a block that's only held, or which crack was picked.
- The cliff comes back whenever it's opened: by a reload, its card, its link or Next cliff, or by
  opening the page with no cliff named, and the address then names it. The bar says that you're
  carrying on.
- Mending it drops it, and so does Restart there, which gives a fresh try at all three stars. Looking
  at another cliff doesn't, nor does Restart at another. Nor does mending Thunder Gap with your first
  slide and no hint, since that leaves nothing unfinished to take its place.
- If what's kept can't be read, or the rules couldn't have led to it, it's ignored. The cliff opens
  fresh, and the best stars are unharmed.
- If the browser can't save the cliff, play goes on with no notice. Any older copy is dropped, so a
  reload then opens the cliff fresh.
- Each tab plays on with its own rock, and what's kept is from the latest such move in any of them.

### Limits

- **A link always keeps its cliff,** even one that wouldn't be dealt now. `3-7` and `7-1001` refuse a
  crack that runs straight from top to bottom, and `5-954` has a position where the trail looks whole.
- **A refused crack can run straight from an edge to the sky, if it only ends on the fault that cuts
  it,** with the rest of it off to one side, as B does in `4-87`. That's fair difficulty.
- The charted cliffs aren't held to the fifth check, and cliffs 8 and 9 each fail it in one position that
  only a wrong slide leads to. In cliff 9, a refused crack's line steps by only 4.4 units, once its
  latest fault has been slid three steps the wrong way.
- Surprise me tries earthquakes at random for 1.3 seconds, so it can miss a fair one that's rare.
- A made cliff's link is checked each time that it's opened, so the first four checks can never be made
  stricter for it without breaking links. The slowest that was found takes about 0.4 seconds to check.
- A draft's mountain that's neither charted nor the last cliff's isn't offered, so after changing away
  from it, the way back is to open a cliff that has it.
- A wild cliff's link that's cut short can be another's, as `5-42` is of `5-4242`, and then opens that.
- A made crack can run so near the edge that its tag is partly out of view on a narrow screen.
- In about one wild cliff in 150, a tag at its size on the smallest screens can touch a second crack.

## The rules that it keeps

### Proved

About the rock, for any faults and every grain, in `site/src/rules`:

- **A block slides only along a crack that's unbroken.** Such a crack is one straight line, with all
  of one block on each side. A slide is refused just when its crack is cut by another, or would end
  more than six steps from home. The game also ignores a slide of no steps, and any once the cliff is
  mended.
- **A crack that's refused as cut really has been shifted** where the other fault crosses it, unless
  two such faults cross within a step of each other. It isn't proved to look broken, since its pieces
  can line up again. That's left to the checks of fairness below.
- **Slips are whole steps.** A slide moves two rigid blocks along its crack, and never pushes two
  grains into one place.
- **Sliding back restores the rock exactly,** and the cliff's rules always allow it.
- **A cliff is solved only when every grain is back where it was laid down,** so every layer and the
  trail are continuous. No star is given before then.
- **Nobody gets stuck.** Until a cliff is solved, it has an unmended crack that's unbroken, and a hint
  picks the latest one.

About the player's moves, in any order, in `rules/attempt.stet` and `play/play.stet`:

- **No move gets round those laws.** Each one, including a hint or Undo, moves the rock by one such
  slide at most, and not at all once it's mended.
- **A block is only held at an unbroken crack.** Letting go is never refused, and counts one slide if
  the block has moved. Holding it or putting it back counts none.
- **A tap or a hint never adds a slide of its own.** A press that stays within 8 pixels only lets go of
  a block that the keys or buttons were holding, as any press does. A hint leaves no block held, and
  the rock, the count of slides and Undo as they were.
- **Undo goes back through the earlier positions exactly,** latest first, and the slides still count.
  If a block is being held away from where it was, Undo only puts that back.
- **The third star is lost by a hint, or by picking a broken crack that's unmended, and by nothing
  else.** No move wins it back. The second star is lost just when there are more slides than faults.
- **A pointer only costs that star for the crack that it went down on,** and not if it goes on to
  slide a block. While an unbroken crack is picked, a press on a broken one only counts if it ends as a
  tap. Otherwise it counts at once, as it does if it lets go of a held block and so mends that crack.

About the cliff that's kept, in `rules/attempt.stet`:

- **A cliff that comes back is one that legal slides led to,** whatever was kept. It's unmended, its
  Undo leads back a slide at a time to where the earthquakes left it, and each of those slides is
  counted. No block is held.
- **The cliff that's kept comes back as it was saved,** with the same rock, count of slides, lost star
  and Undo. Saving it after each move, and finding it again, are only tested. Just one cliff is kept,
  so any other starts afresh.

About made cliffs, in `world/made.stet` and `play/bench.stet`:

- **Every made cliff keeps the workshop's rules, however it arrived.** It has seven earthquakes at
  most, no three in a row lean the same way, and after each one it passed the first four checks of
  fairness. A link or a kept draft is refused for no other reason.
- **A new earthquake is accepted just when the cliff would keep those rules and pass the fifth check.**
  That includes Surprise me's. Which reason is given, and which crack is marked, are only tested.
- **It can be mended in par.** One slide for each fault, latest first, is always allowed, and earns
  three stars.
- **A refused earthquake changes nothing, and Undo takes back just the latest.** The mountain, the other
  earthquakes and the name stay exactly as they were, and a refusal leaves the line too. If a block is
  being held away from where it was, Undo takes back none.
- **Letting go makes the earthquake that was held, unless it's refused.** A press that stays within 8
  pixels makes none, and nor does Escape, moving the line or holding a block.
- **Changing the mountain never adds, drops, moves or reorders an earthquake, and keeps the name and the
  line.** The draft gets the mountain that was chosen, with no block held, unless one of its earthquakes
  would have been refused there. Then nothing changes, as when it's the draft's own mountain.

About links, in `site/src/world`:

- **A cliff's code, such as `5-4242`, reads back as that cliff.** For a made cliff that's its mountain,
  its earthquakes in order, and its name. Each cliff that the player goes on to, including a new wild
  one, is the one that its code opens. Putting that code in the address or on the clipboard is only
  tested.
- **A made cliff's code that's cut short opens no cliff at all.** That a mistyped one doesn't, and what
  the page then shows, are only tested.

These rules all rest on some jobs that are only tested:

- Passing each key, button and pointer to the right move, and finding the crack under a pointer.
- Working out how many steps a block has been moved, and whether a press that went more than 8 pixels
  was still a tap.
- Turning a maker's line and steps into an earthquake, and a draft into the rock that's checked and
  played.
- Restart and Start again.

No proof says that a call won't panic, or that the search for a wild cliff ends.

### Checked on every call

**A new wild cliff, a new earthquake or a change of mountain passes these checks of fairness** in every
position that can be reached. The section is 1,000 units across.

1. A crack that's refused has pieces in view that are at least 8 units out of line.
2. An unsolved cliff has a break in its trail that's in view.
3. That break is at least 8 units wide.
4. Each long, straight stretch of a refused crack that's unmended has another crack at one of its ends.
5. No refused, unmended crack runs from the sky to an edge of the section, through a fault that cuts it,
   with no jog of 8 units. Pieces that line up count as one line across a gap of up to 20 units. A line
   that leaves by the section's side before it reaches the sky counts too, as a wide window shows it.

It's proved that a cliff has passed them, but not that they make it fair to the eye.

A wild cliff's link is held only to the first two, and a made one's to the first four, since links
that were shared before the others have to keep their cliffs. About one seed in a thousand fails the
third, though the bar still counts its faint break. Hardly any seed with two faults fails the fourth,
and about a third with seven do, mostly in positions that only a wrong slide leads to. About one in
seven of the rest with seven fails the fifth.

### Only tested

- **That the checks of fairness are right, and that the charted cliffs are fair.** A slow model that
  moves one grain at a time judges every position of the nine charted cliffs, 120 wild ones and 60
  made ones, four of them also after trying each charted mountain. Each condition also has a cliff that
  fails it. For the fourth check, the model takes a stretch as straight if its steps are under 4 wide,
  where a new wild cliff is held to 8. For the fifth, it also has to agree on which of 80 wild cliffs
  fail.
- **A crack can be pressed along either of its faces, and its tag is clear of the others.** The model
  checks that after each right slide, in the charted cliffs, and the tags in 72 wild ones too.
- **A link keeps opening the same cliff.** The faults behind 300 links are pinned, and the land of 50.
  One link is also mended in the page by fixed keys. A change to `wild.stet`, `is_fair` or
  `land.stet` that fails those tests has altered cliffs that people have shared. One made cliff's link
  is pinned too.
- **The picture agrees with the rules.** The shapes that are drawn are compared with a slow model, and
  page tests read pixels back: the footprints of all nine mended cliffs, the layers on both sides of
  each crack in five of them, and the layers of one that's still broken. A block is drawn between
  steps while it's moving.
- **Which cliff is kept, when it's dropped, and each way that it comes back,** along with damaged
  saves, full storage and several tabs.
- **Keeping the draft,** through reloads, damage, full storage and several tabs, and that the workshop
  leaves the unfinished cliff and the stars alone.
- **The workshop's page:** drawing, snapping, moving and turning the line, the verdict while a block is
  held, Surprise me, names, and copying or showing a link. Tests run on a simulated clock, so Surprise
  me's two seconds were also timed by hand, with the processor slowed to a quarter.
- **Change mountain's page:** which mountains are offered and marked, what a refusal says, that the
  picture, a reload, Play it and Copy link have the new mountain, and that an earlier link has the old.
- **That a double click or tap does what a single one does,** by each kind of button that closes a
  dialog, and by the backdrop over each control. It was also tried by hand in real time, with the
  processor slowed to a quarter.
- **That doing what How to play says keeps the third star,** for the first slide at each charted cliff
  that has a broken crack.
- **That the picture comes back by itself after the browser resets its graphics.** A script restarts
  Chromium's graphics process in the game, a paused replay and the workshop, and imitates that for the
  cards. It's only been tried on an emulated graphics card, where any new picture takes a few seconds.
- **That Start again asks first,** and that "Break your own" is in view as the list of cliffs opens.
- **A tap's room and a finger's reach,** in windows from 320 to 1,600 wide, that a finger can slide one
  step in the narrowest, and that a block stays under a pointer however slowly it's dragged.
- Dragging, the keys, that the right mouse button does nothing, the saved stars, the replay, that
  the menu keeps a half-mended cliff, and the bar's layout in windows down to 320 by 320.
- **That the remark, score and tools fit in the bar with default fonts up to 24 pixels,** in windows at
  least 390 wide and 768 high, by mouse and by touch.

Nothing tests which tag pointing lights, or how the game sounds, and nobody has listened to it.

## Where things are

| In `site/src` | |
|-|-|
| `rules/` | Faults, slides, stars and snapshots. `grains.stet` says what they mean, and `laws.stet` and `jogs.stet` prove it |
| `world/` | The land, the shards that faults cut it into, the charted, wild and made cliffs, and their links |
| `play/` | What presses, drags and nudges do, as plain values: `play.stet` in the game, and `bench.stet` in the workshop |
| `history/` | The replay's script, and how the creatures are built and walk |
| `paint/` | Everything that's drawn on the canvas |
| the rest | The page's state and views, starting from `app.stet`. The state is in `game.stet` and `workshop.stet` |

The scripts in `test/` drive Chromium for what a page test can't do: a reset of its graphics, and its
default font.

The page uses Stet's look, icons, dialogs, shortcuts, toasts and tooltips. It leaves out extra/gestures
and extra/zoomable, since the whole section always fits and a drag moves rock and not the view. Its
only toast is for a copied link, since other remarks stay in the bar until the next move. It leaves
out extra/undo, since there's no Redo, and a claim can't see into its history to say what Undo will
bring back.
