# Mend the Broken Mountain

A puzzle for the browser. A line of fossil footprints vanishes into a cliff that earthquakes have
jumbled. Slide its blocks back along their faults, latest break first, until the trail runs
unbroken. The cliff then replays its history, and the creature strolls across.

It's written in Stet, and draws on a 2D canvas. Stet's pages are experimental, and this one has only
been tried in Chromium.

    stet run --watch                 # serves it at http://127.0.0.1:8080
    stet prove                       # proves the claims
    stet test                        # runs the tests, many of them in Chromium
    stet release                     # writes the site to site/dist

## How to play

1. Find the crack that runs straight across the cliff. The older ones have jogs in them.
2. Drag the rock on either side along it until the layers meet, and let go. It turns gold if you're
   right.
3. Look again, since an older crack has just become straight.

With a keyboard, press a crack's letter, then ↑ or ↓, and Enter to let go. Escape puts the block
back, Ctrl+Z undoes a slide, and H gives a hint.

There's a star for mending a cliff, one for using a single slide for each fault, and one for never
picking a broken crack that's still unmended, or taking a hint. A slide that's undone still counts.

Nine charted cliffs go from one fault to seven. Wild ones are made up on the spot, and the address of
one, such as `/?cliff=5-4242`, opens the same cliff for anyone. The browser keeps your best stars at
the charted cliffs, but not a cliff that's half mended.

## The rules that it keeps

These are **proved**, for any faults and every grain of rock, in `site/src/rules`:

- **A block slides only along a crack that's unbroken.** Such a crack is one straight line, with all
  of one block on each side. A slide is refused just when its crack is cut by another, or would end
  more than six steps from home. The game also ignores a slide of no steps, and any once the cliff is
  mended.
- **Slips are whole steps.** A slide moves two rigid blocks along that line, and never pushes two
  grains into one place.
- **Sliding back restores the rock exactly,** and the cliff's rules always allow it.
- **A cliff is solved only when every grain is back where it was laid down,** so every layer and the
  trail are continuous. No star is given before then.
- **Nobody gets stuck.** Until a cliff is solved, it has an unmended crack that's unbroken.

These are only **tested**:

- **The picture agrees with the rules.** The shapes that are drawn are compared with a slow model
  that moves one grain at a time, and page tests read pixels back. A block is drawn between steps
  while it's moving.
- **A cliff is fair to the eye.** In every position that can be reached, a crack that's refused shows
  a jog on the screen, and an unsolved cliff shows a break in its trail. A test checks this for the
  charted cliffs, and the page checks each wild one as it's made.
- Dragging, the keys, Undo, what counts as a wrong pick, the saved stars, the replay and the layout on
  small screens.

Nothing tests how it sounds, and nobody has listened to it.

## Where things are

| In `site/src` | |
|-|-|
| `rules/` | Faults, slides and stars. `grains.stet` says what they mean, and `laws.stet` proves it |
| `world/` | The land, the shards that faults cut it into, and the charted and wild cliffs |
| `play/` | What presses, drags and nudges do, as plain values |
| `history/` | The replay's script, and how the creatures are built and walk |
| `paint/` | Everything that's drawn on the canvas |
| the rest | The page's state and views, starting from `app.stet` |

The page uses Stet's look, icons, dialogs, shortcuts and tooltips. It leaves out extra/gestures
and extra/zoomable, since the whole section always fits and a drag moves rock and not the view. It
leaves out toasts, since each remark stays in the bar until the next move. It leaves out extra/undo,
since there's no Redo, and a claim can't see into its history to say what Undo will bring back.
