/* The first part says how each panel looks, the second where it lies, and the third how it shrinks.

   The panels grow with the browser's font, so they and the window are measured by that font. At the
   usual size, an em or a rem is 16 pixels. Pixels are for lines, corners and gaps that needn't grow,
   and for two widths of the sideways layout, which says why. */
@import "stet/look";

@palette { color: #f2b134; gray: warm }

:root { --font-heading: "Iowan Old Style", Palatino, Georgia, serif; --edge: 12px; }
html, body { margin: 0; height: 100%; overflow: hidden; background: #b9794a; }

canvas { position: fixed; inset: 0; width: 100%; height: 100%; touch-action: none; user-select: none; cursor: crosshair; }
canvas.holding { cursor: grabbing; }

/* ---- How the panels look ---- */

.panel {
  position: relative;
  box-sizing: border-box;
  margin: 0;
  padding: 0.6rem 0.9rem;
  border-radius: 12px;
  color: #fdf1dc;
  background: rgb(38 20 20 / 0.9);
  box-shadow: 0 2px 14px rgb(30 10 10 / 0.3);
  font-size: 0.85rem;
  line-height: 1.35;
  font-variant-numeric: tabular-nums;
  user-select: none;
}
.panel p, .panel dd { margin: 0; }
.panel small, .panel dt { color: #d9bfa3; font-size: 0.75rem; }

/* Panels with nothing to press let the pointer through to the desert. */
.title, .ledger, .no-gpu { pointer-events: none; }

.title button { float: right; margin: -0.2rem -0.5rem 0 0; background: none; pointer-events: auto; }
.title.folded { padding: 0.3rem; }
.title.folded button { margin: 0; }
.title h1 { margin: 0 0 0.15rem; font-size: 1.4rem; font-weight: 600; }
.title ul { margin: 0.4rem 0 0; padding: 0; list-style: none; color: #d9bfa3; }
.title li { margin: 0; }
.title b { color: #ffd166; font-weight: 600; }

.toolbar { display: flex; align-items: center; --button-gap: 0.5rem; }
.toolbar p { display: grid; min-width: 12rem; }
.toolbar .sky { width: 1.4rem; height: 1.4rem; color: #ffd166; }

/* Each sign has a column of its own, and a sum that's too long for the window wraps. */
.ledger { display: flex; flex-wrap: wrap; gap: 0 var(--beside-sign); white-space: nowrap; --beside-sign: 0.5rem; }
.ledger div { display: grid; grid-template: "sign figure" ". label" / auto 1fr; justify-items: center; align-content: start; }
.ledger dt { grid-area: label; }
.ledger dd { grid-area: figure; min-width: 3.2rem; text-align: center; font-size: 1rem; font-weight: 600; }
.ledger div + div::before { content: "+"; grid-area: sign; align-self: center; margin-right: var(--beside-sign); color: #d9bfa3; }
.ledger div:last-child::before { content: "="; }
.ledger div:last-child dd { color: #ffd166; }

/* art/paint.stet has the same three colors. */
.paint-pink { --paint: #ff4fc3; }
.paint-green { --paint: #7dff3a; }
.paint-blue { --paint: #35d7ff; }
.dab { flex: none; width: 0.7rem; height: 0.7rem; border-radius: 50%; background: var(--paint); }

.paintbox { display: flex; gap: 0.1rem; padding: 0.2rem; white-space: nowrap; }
.paintbox button { gap: 0.3rem; padding-inline: 0.45rem; color: inherit; }
.paintbox [aria-pressed="true"] { box-shadow: inset 0 0 0 2px var(--paint); }

.inspector { display: grid; gap: 0.55rem; overflow-y: auto; }
.inspector header, .ant header { display: flex; align-items: center; }
.inspector h2, .ant h2 { flex: 1; margin: 0; font-family: var(--font-heading); font-size: 1.1rem; }
.nest { display: grid; gap: inherit; }
.nest .mood { min-height: 2.7em; }
.panel figure { margin: 0; }
.panel figcaption { margin-top: 0.2rem; color: #d9bfa3; font-size: 0.75rem; }
.nest dl, .totals { display: flex; justify-content: space-between; margin: 0; }
.nest dd, .totals dd { font-weight: 600; }

.doorway { display: grid; grid-template-columns: repeat(8, 1fr); gap: 5px; height: 5.5rem; margin: 0 0 1.25rem; padding: 0; list-style: none; }
.doorway li { position: relative; margin: 0; border-radius: 4px; background: rgb(255 255 255 / 0.07); }
.doorway button { position: absolute; inset: 0; width: 100%; min-height: 0; padding: 0; border-radius: 4px; }
.doorway button:hover { background: rgb(255 255 255 / 0.12); }
.doorway .tag { position: absolute; inset: 100% 0 auto; margin-top: 2px; border-radius: 4px; color: #d9bfa3; font-size: 0.7rem; line-height: 1rem; text-align: center; }
.doorway li:not(.paint-none) .tag { background: var(--paint); color: #1c0e0e; font-weight: 700; }
.doorway p { grid-column: 1 / -1; place-self: center; color: #d9bfa3; }
.doorway .bar { position: absolute; inset: auto 0 0; border-radius: 4px; background: linear-gradient(#ffe27a, #ff8a2a); transition: height 0.1s linear; }
.doorway .line { position: absolute; left: -1px; right: -1px; border-top: 2px solid #fff; }

.chart { display: block; width: 100%; height: 4rem; overflow: visible; border-radius: 4px; background: rgb(255 255 255 / 0.07); fill: #8a5a35; }
.chart rect { fill: rgb(130 160 255 / 0.4); shape-rendering: crispEdges; }
.chart polyline { fill: none; stroke-width: 1.5; stroke-linejoin: round; vector-effect: non-scaling-stroke; }
.chart .returns { stroke: #ffd166; }
.chart .departures { stroke: #7fe3d4; }

.ant { display: flex; flex-direction: column; gap: 0.55rem; overflow: hidden; }
.ant:not(.compact) .leaf { min-height: 5rem; }
.ant header { gap: 0.4rem; }
.ant h2 { line-height: 1.1; }
.ant h2 small { display: block; font-family: var(--font-sans); font-weight: 400; }
.ant .now { flex: none; display: grid; align-content: start; gap: 0.3rem; min-height: 10.4rem; }
.ant .leaf { flex: auto; min-height: 0; margin: 0 -0.4rem; padding: 0 0.4rem; overflow-y: auto; gap: 0.2rem; }

/* A compact card keeps its size whatever she's doing, so that the clearing doesn't jump about. */
.ant.compact { height: 17.5rem; gap: 0.2rem; padding-block: 0.3rem 0.5rem; }
.ant.compact .now { min-height: 0; }
.ant [role="tablist"] { flex: none; margin: 0; }
.ant [role="tab"] { flex: 1; justify-content: center; min-height: 2rem; padding-block: 0; }

.counts { display: block; width: 100%; border-radius: 4px; background: rgb(255 255 255 / 0.07); fill: none; stroke-width: 4; }
.counts polyline { stroke: var(--paint); stroke-linejoin: round; }
.counts .latest { fill: var(--paint); }
.counts .threshold { stroke: #fff; }
.counts .loaded { fill: #ffd166; }
.counts .empty-handed { stroke: #b9c4d6; stroke-width: 3; }
.key { white-space: nowrap; }
.key::before { content: ""; display: inline-block; box-sizing: border-box; width: 0.6rem; height: 0.6rem; margin: 0 0.25rem 0 0.2rem; }
.key.outside::before { background: #8a5a35; }
.key.held::before { background: rgb(130 160 255 / 0.55); }
.key.returns::before, .key.departures::before { height: 2px; vertical-align: middle; background: #ffd166; }
.key.departures::before { background: #7fe3d4; }
.key.loaded::before { border-radius: 50%; background: #ffd166; }
.key.empty-handed::before { border: 1.5px solid #b9c4d6; border-radius: 50%; }

.water { height: 0.9rem; border-radius: 4px; overflow: hidden; background: rgb(255 255 255 / 0.07); }
.water span { display: block; height: 100%; background: #3fcdee; transition: width 0.1s linear; }

.ant .blank { margin-top: 0.5rem; color: #d9bfa3; }
.diary { margin: 0.4rem 0 0; padding: 0; list-style: none; font-size: 0.8rem; }
.diary li { display: grid; grid-template-columns: 4.9rem 1fr; align-items: baseline; margin: 0; padding: 0.15rem 0; border-top: 1px solid rgb(255 255 255 / 0.08); }

.guide { width: min(38rem, 100% - 2rem); font-size: 0.9rem; }
.guide h2 { outline: none; }
.guide p { color: inherit; }

/* If there are too many messages for their place, the older ones have to be scrolled to. */
.toasts { width: 19.5rem; max-width: calc(100vw - 2 * var(--edge)); overflow-y: auto; }
.toast { flex-wrap: wrap; row-gap: 0.25rem; border-color: #d9bfa3; box-shadow: none; font-size: 0.9rem; }
.toast:first-child { margin-top: 0; }
.toast:has([aria-keyshortcuts]) > span { flex-basis: 100%; }
.toast-dismiss { margin-left: auto; }

.no-gpu { position: fixed; top: 50%; left: 50%; translate: -50% -50%; font-size: 1.1rem; }

/* ---- Where the panels lie ----

   They lie in a grid, so they can't overlap, and none of them enters #clearing, where the camera
   keeps a visited door or a followed ant. A window is either wide or narrow, so neither of those
   undoes the other. Each of the other layouts changes a few things in one of them.

     Layout       Width          Height           What it does
     wide         over 47.5em    any              puts the panels round the window's edges
       widest     from 78.75em   from 31.25em     moves the paintbox down beside the ledger
       low        over 47.5em    under 31.25em    lets the nest's panel go down beside the ledger
     narrow       to 47.5em      any              stacks the panels, right across the window
       sideways   from 520px     under 31.25em    puts the nest's panel beside the clearing

   There's one more choice, which `roomy` in src/panels/card.stet makes, since it changes the markup.
   From 62.5em by 42.5em, her card has a place of its own. In a smaller window it's .compact, and
   takes the place of the nest's panel. */

main { position: fixed; inset: 0; padding: var(--edge); display: grid; }
#clearing { grid-area: clearing; }
.title { place-self: start; }
.toolbar { grid-area: toolbar; place-self: start end; }
.paintbox { grid-area: paints; place-self: end start; }
.ledger { grid-area: footer; place-self: end center; }
.inspector, .ant { align-self: start; }
.ant:not(.compact) { grid-area: ant; width: 17.5rem; }
main:has(.compact) .title { display: none; }

/* The messages are anchored to this. Each layout puts it where the nest's panel goes, so that they
   can't hide the clearing or the toolbar. */
main::after { content: ""; anchor-name: --messages; }

/* The toasts widget sets a max-height on the element itself, which only !important outranks. */
@supports (anchor-name: --messages) {
  .toasts { position-anchor: --messages; --toasts-inset: auto anchor(right) anchor(bottom) auto; max-height: anchor-size(height) !important; }
}

/* Wide */
@media (width > 47.5em) {
  main {
    grid-template:
      "title  toolbar  toolbar" auto
      "title  clearing nest" auto
      "ant    clearing nest" minmax(0, 1fr)
      "paints paints   nest" auto
      "footer footer   footer" auto
      / auto minmax(0, 1fr) auto;
    --below-nest: var(--edge);
  }
  /* The title leaves 36.25rem of its row for the toolbar. */
  .title { grid-area: title; max-width: min(17.5rem, 100vw - 36.25rem); }
  .toolbar { gap: var(--button-gap); }
  .paintbox { margin-bottom: 0.35rem; }
  .inspector, .ant, main::after { grid-area: nest; margin-block: var(--edge) var(--below-nest); }
  .inspector, .ant { width: 19.5rem; max-height: calc(100% - var(--edge) - var(--below-nest)); }
}

/* Widest */
@media (width >= 78.75em) and (height >= 31.25em) {
  .paintbox { grid-area: footer; margin-bottom: 0; }
}

/* Low */
@media (width > 47.5em) and (height < 31.25em) {
  main {
    grid-template-areas:
      "title  toolbar  toolbar"
      "title  clearing nest"
      "ant    clearing nest"
      "paints paints   nest"
      "footer footer   nest";
    --below-nest: 0px;
  }
  .ledger { justify-self: start; }
}

/* Narrow */
@media (width <= 47.5em) {
  main {
    grid-template:
      "top" minmax(0, max-content)
      "clearing" minmax(var(--least-clearing, 0px), 1fr)
      "paints" auto
      "toolbar" auto
      "footer" auto
      / minmax(0, 1fr);
  }

  /* A visit shows `visiting_span` units (src/session.stet) across the window's shorter side, and the
     wedges reach `gauge_end` (src/art/doorway.stet) each way from the door. That's 2 × 26 of 230,
     or just under 22.7%, so 24vmin holds them. A followed ant gets more in a tall window. */
  main:has(.inspector) { --least-clearing: 24vmin; }
  main:has(.ant) { --least-clearing: max(22vh, 24vmin); }

  /* The title and the nest's panel take turns at the top. With the title there, nothing is being
     kept clear, so the messages may have the clearing too. */
  .title, .inspector, .ant, main:has(.inspector, .ant)::after { grid-area: top; }
  main::after { grid-area: top / 1 / paints / -1; }
  main:has(.inspector) .title { display: none; }
  .inspector, .ant { max-height: 100%; }

  .title:not(.folded), .toolbar, .ledger { justify-self: stretch; }
  .title ul { display: flex; flex-wrap: wrap; gap: 0 0.8rem; margin: 0; font-size: 0.75rem; }
  .paintbox { max-width: 100%; margin-top: 0.35rem; overflow-x: auto; }
  .paintbox button { flex: none; }
  .toolbar { gap: 0.2rem; margin-block: 0.35rem; padding: 0.3rem 0.6rem; }
  .toolbar p { flex: 1; min-width: 0; }
  .toolbar .sky { display: none; }
  .toolbar .take-back { order: -1; }
  .ledger div { flex: auto; }
}

/* Sideways. Its least width is in pixels because a phone gets no wider with a larger font, and
   still needs this layout. There, 57vw keeps the nest's panel from taking the clearing's room. */
@media (520px <= width <= 47.5em) and (height < 31.25em) and (orientation: landscape) {
  main {
    grid-template:
      "top      top" auto
      "clearing nest" minmax(0, 1fr)
      "paints   nest" auto
      "toolbar  toolbar" auto
      "footer   footer" auto
      / minmax(0, 1fr) auto;
  }
  .inspector, .ant, main:has(.inspector, .ant)::after { grid-area: nest; }
  .inspector, .ant, .toasts { width: min(18.5rem, 57vw); }

  /* Only this layout squeezes the paintbox beside a panel, so only here does "Follow an ant" shrink
     to its icon. At the usual font it always does, since 760px is then 47.5em. A larger font brings
     this layout to wider windows, and from 39em those have room for the words. */
  @media (width <= 760px), (width < 39em) {
    .paintbox span { position: absolute; width: 1px; overflow: hidden; opacity: 0; }
  }
}

/* ---- How the panels shrink ----

   None of these moves a panel. Where one panel has several, each is for a smaller window than the
   one before it. */

/* The narrow and the low layouts have smaller panels. */
@media (width <= 47.5em), (height < 31.25em) {
  :root { --edge: 8px; }
  .title p { display: none; }
  .inspector { gap: 0.2rem; padding-block: 0.3rem 0.5rem; }
  .nest .mood { min-height: 0; font-size: 0.75rem; }
  .doorway { height: 2.5rem; gap: 3px; }
  .chart { height: 3rem; }
  .ledger { padding: 0.5rem 0.6rem; --beside-sign: 0.2rem; }
  .ledger dt { font-size: 0.62rem; }
  .ledger dd { min-width: 0; font-size: 0.8rem; }
}

/* The ledger's labels wrap, so that its sum stays on one line. */
@media (width <= 23.75em) {
  .ledger { padding-inline: 0.4rem; }
  .ledger dt { width: min-content; white-space: normal; text-align: center; line-height: 1.1; font-size: 0.58rem; }
  .ledger div:first-child dt { width: 3.4em; }
  .ledger dd, .ledger div::before { font-size: 0.7rem; }
}

/* The title's name is smaller in those layouts too, and wherever the toolbar leaves it too little
   room to fit on a line. */
@media (width <= 51em), (height < 31.25em) {
  .title h1 { font-size: 1.1rem; }
}

/* With a large font on a phone that's held sideways, the title has room for just its name. */
@media (height < 17em) {
  .title h1 { display: inline-block; }
  .title ul { display: none; }
}

/* The toolbar has no room to grow, so its seven buttons share the width of six. */
@media (width <= 57.5em) {
  .toolbar { --button-gap: 0.25rem; --button-width: 1.6875rem; }
  .toolbar .sky { margin-right: 0.25rem; }
  .toolbar button { flex: none; width: var(--button-width); min-width: 0; padding-inline: 0; }
}

/* A touch screen's buttons are larger, so the six are wider. */
@media (width <= 57.5em) and (pointer: coarse) {
  .toolbar { --button-width: 2.3125rem; }
}

/* Buttons that suit a finger leave no room for words beside them, so those go above. */
@media (width <= 27.5em) {
  .toolbar { flex-wrap: wrap; justify-content: space-between; --button-width: min(2.75rem, (100vw - 3.75rem) / 7); }
  .toolbar p { order: -2; flex-basis: 100%; display: flex; justify-content: space-between; align-items: baseline; }
}
