@import "stet/look";

@palette { color: #ffd166; gray: warm }

:root {
  --gold: #ffd166;
  --ink: #1c1016;
  --faded: #cdb9a6;
  --paper: #fdf3e1;
  --font-heading: "Iowan Old Style", "Palatino Linotype", Palatino, Georgia, serif;
  color-scheme: dark;
}

/* The cliff fills the window, with the header over its sky and a bar below it. */
.game {
  position: fixed;
  inset: 0;
  display: grid;
  grid-template: minmax(0, 1fr) auto / minmax(0, 1fr);
  background: var(--ink);
  color: var(--paper);
}

.game > header, .game > canvas { grid-area: 1 / 1 }

.game > header {
  z-index: 1;
  align-self: start;
  display: flex;
  justify-content: space-between;
  align-items: start;
  gap: 0.5rem;
  padding: 1rem 1.5rem;
  pointer-events: none;
}

.game > header hgroup { flex: 1; min-width: 0; text-shadow: 0 1px 10px rgb(0 0 0 / 0.45) }
.game > header h1 { font: 600 0.75rem var(--font-sans); letter-spacing: 0.14em; text-transform: uppercase }
.game > header :is(h2, .name) { margin: 0; font: 700 1.9rem / 1.15 var(--font-heading) }

/* A made cliff's name keeps its spaces, and breaks anywhere rather than push the menu aside. */
.game > header h2 { white-space: pre-wrap; overflow-wrap: anywhere }

.name { display: flex; align-items: center; gap: 0.4rem; max-width: 26rem; pointer-events: auto }
.name svg { flex: none; width: 0.65em; height: 0.65em }
.name input::placeholder { color: rgb(253 243 225 / 0.75) }

.name input {
  flex: 1;
  width: 0;
  min-height: 0;
  margin-top: 0.2rem;
  padding: 0.1rem 0.4rem;
  border-color: transparent;
  background: rgb(28 16 22 / 0.35);
  color: inherit;
  font: inherit;
  text-overflow: ellipsis;
}

.game nav { display: flex; gap: 0.4rem; pointer-events: auto }
.game nav button { border-color: transparent; background: rgb(28 16 22 / 0.6) }
.game nav button:hover { background: var(--ink) }

.game > canvas { width: 100%; height: 100%; touch-action: none; user-select: none }
.game > canvas:focus-visible { outline: 2px solid rgb(255 209 102 / 0.4); outline-offset: -2px }
canvas.loose { cursor: grab }
canvas.pointing:not(.loose) { cursor: pointer }
canvas.drawing { cursor: crosshair }
canvas.moving { cursor: move }
canvas.held { cursor: grabbing }

/* The bar's height is fixed, so that the cliff never jumps when the words in it change. */
.bar {
  height: 6rem;
  display: flex;
  justify-content: space-between;
  align-items: center;
  gap: 0.5rem 1.5rem;
  padding: 0 1.5rem;
  border-top: 1px solid rgb(255 209 102 / 0.35);
}

.words { flex: 1; min-width: 0 }
.words [role=status] { margin: 0; font: 1.1rem / 1.25 var(--font-heading) }
.score { display: flex; gap: 1.25rem; margin: 0.3rem 0 0; padding: 0; list-style: none; font-size: 0.85rem; color: var(--faded) }
.score li { display: flex; align-items: center; gap: 0.35rem; margin: 0; white-space: nowrap }

.tools { display: flex; align-items: center; gap: 0.5rem 1.1rem }
.tools [role=group] { display: flex; align-items: center; gap: 0.3rem }
.tools .ghost { padding-inline: 0.5rem }
.bar .primary:enabled { background: var(--gold); color: var(--ink) }

.cracks button { width: 2.25rem; height: 2.25rem; min-height: 0; padding: 0; border-radius: 50%; font-weight: 700 }
.cracks .mended { border-color: var(--gold); background: rgb(255 209 102 / 0.18); color: var(--gold) }
.cracks [aria-pressed=true] { background: white; color: var(--ink) }

.verdict h3 { display: flex; align-items: center; gap: 0.6rem; margin: 0; font: 700 1.4rem var(--font-heading) }
.score .lost { color: #ff9d8f }
.epilogue .words { text-align: center }
.player { display: flex; align-items: center; gap: 0.4rem; max-width: 32rem; margin: 0.2rem auto 0 }
.player input { flex: 1; accent-color: var(--gold) }

.stars { display: inline-flex; gap: 0.1em; color: rgb(255 255 255 / 0.3) }
.stars span { display: flex }
.stars svg { width: 1em; height: 1em }
.stars .earned svg { color: var(--gold); fill: var(--gold) }

dialog { background: #271820; color: var(--paper) }
dialog h2 { font: 700 1.5rem var(--font-heading) }
dialog.help, dialog.uncopied { width: min(34rem, 100vw - 1.5rem); max-width: none }
dialog.atlas, dialog.mountains { width: min(46rem, 100vw - 1.5rem); max-width: none }

/* A card that takes the focus is scrolled clear of a refusal. */
dialog.mountains { scroll-padding-bottom: 7rem }

/* A toast goes under the menu, where it covers no tools. */
.toasts { --toasts-inset: 3.75rem 1rem auto auto }

/* The bar grows with the default font, so the widths at which its layout changes are in ems. */

/* The words go above the tools, unless the window is too short and they can be side by side. */
@media (max-width: 67.5em) and (min-height: 521px), (max-width: 35em) {
  .bar { height: 9.5rem; flex-direction: column; justify-content: space-evenly; gap: 0; text-align: center }
  .words { flex: none }
  .score { justify-content: center }
  .tools { flex-wrap: wrap; justify-content: center }
  .epilogue { display: grid; grid-template-columns: 1fr auto; align-content: space-evenly; text-align: start }
  .epilogue .words { grid-area: 1 / 1 / 2 / -1 }
  .epilogue .score { justify-content: start }
  .epilogue .tools { flex-wrap: nowrap }
}

/* The tools keep their names for a screen reader, where there's only room for their icons. */
@media (max-width: 40em), (max-height: 520px) {
  .game > header { padding: 0.75rem 1rem }
  .game > header h1 { font-size: 0.62rem; letter-spacing: 0.08em }
  .game > header :is(h2, .name) { font-size: 1.3rem }
  .name input { font-size: 1.05rem }
  .words [role=status] { font-size: 0.98rem }
  .tools .ghost span, nav span { position: absolute; width: 1px; height: 1px; overflow: hidden; clip-path: inset(50%) }
}

@media (max-width: 40em) and (min-height: 521px) {
  .bar { height: 12.5rem; padding: 0 0.75rem }
  .words [role=status] { display: grid; place-content: center; min-height: 3.75em }
  .epilogue .score { flex-direction: column; gap: 0 }
  .epilogue .tools { gap: 0.4rem }
  .tools .cracks { width: 100%; justify-content: center }
}

/* With seven cracks, a touch screen's larger tools take two rows here, and so can the remark. */
@media (pointer: coarse) and (40em < width <= 42em) and (min-height: 521px) {
  .bar:has(.cracks > :nth-child(7)) { height: 11rem }
}

@media (max-height: 520px) {
  .bar { height: 4.25rem; gap: 0.75rem; padding: 0 0.75rem }
  .words [role=status] { font-size: 0.8rem }
  .score { margin: 0; font-size: 0.7rem }
  .tools { gap: 0.5rem }
  .verdict h3 { font-size: 1.1rem }
  .cracks button { width: 1.8rem; height: 1.8rem }
}

@media (max-width: 35em) and (max-height: 520px) {
  .bar { height: 8.25rem; gap: 0 }
  .epilogue .score { flex-direction: column; gap: 0 }
}

/* In a window that's short and not very wide, the letters on the cliff have to do. */
@media (max-width: 50em) and (max-height: 520px) {
  .tools .cracks { display: none }
}

/* "Break your own" takes two lines where there's only room for "Next cliff". */
@media (max-width: 23.75em), (max-width: 40em) and (max-height: 520px) {
  .epilogue .wordy { width: 5.5rem; padding: 0.2rem; line-height: 1.1; white-space: normal }
}

/* The workshop has two rows of tools: one for the next earthquake, and one for the whole draft. */
.workbar .tools { flex-flow: column nowrap; align-items: end; gap: 0.4rem }
.workbar .tools > div { display: flex; align-items: center; gap: 1.1rem }

@media (max-width: 67.5em) and (min-height: 521px), (max-width: 35em) {
  .workbar { height: 12.5rem }
  .workbar .tools { align-items: center }
}

@media (max-width: 40em), (max-height: 520px) {
  .workbar .tools > div { gap: 0.5rem }
  .workbar .tools [role=group] { gap: 0.2rem }
  .workbar .tools button { padding-inline: 0.45rem }
  .workbar .tools .icon { width: 2.1rem; min-width: 0; padding: 0 }
}

@media (max-height: 520px) {
  .workbar { height: 4.75rem }
  .workbar .tools { gap: 0.25rem }
  .workbar .tools button { height: 1.9rem; min-height: 0; padding-block: 0 }
}

@media (max-width: 35em) and (max-height: 520px) {
  .workbar { height: 8.25rem }
}

/* Only a large font leaves so few ems in a window this wide. Words keep their size and take more
   lines, while the icons' buttons stay the size of a finger. */
@media (max-width: 24em) and (min-width: 390px) and (min-height: 521px) {
  .game > header, .bar { --control-height: 44px }
  .game > header { padding: 12px }
  .game nav { gap: 4px }
  .game nav button { padding-inline: 10px }
  .bar { height: 16rem; padding: 0 12px }
  .score, .workbar .tools > div { flex-wrap: wrap; justify-content: center; gap: 0 0.75rem }
  .tools, .workbar .tools > div { gap: 6px }
  .tools [role=group] { gap: 4px }
  .cracks button { width: 44px; height: 44px }
  .workbar .tools .icon { width: 38px }
  .epilogue { grid-template-columns: 1fr; justify-items: center }
  .epilogue .words { width: 100%; text-align: center }
  .epilogue .wordy { width: auto; padding: 0 0.86em }
}

/* Change mountain keeps its words, under the menu if need be, unless they would hide the rock. */
@media (min-width: 561px), (min-height: 441px) {
  nav .change span { position: static; width: auto; height: auto; clip-path: none }
}

@media (max-width: 560px) and (min-height: 441px) {
  .game nav { position: relative }
  nav .change { position: absolute; top: calc(100% + 0.75rem); right: 0 }
  .game:has(.change) .toasts { --toasts-inset: 6.5rem 1rem auto auto }
}
