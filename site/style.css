@import "stet/look";

@palette { color: #f2b134; gray: warm }

:root { --font-heading: "Iowan Old Style", Palatino, Georgia, serif; --edge: 12px; }
html, body { margin: 0; height: 100%; overflow: hidden; background: #b9794a; }

canvas { position: fixed; inset: 0; width: 100%; height: 100%; touch-action: none; user-select: none; cursor: crosshair; }
canvas.holding { cursor: grabbing; }

/* The panels lie in a grid, so they can't overlap, and none of them enters the clearing. */
main {
  position: fixed;
  inset: 0;
  padding: var(--edge);
  display: grid;
  grid-template:
    "title  toolbar  toolbar" auto
    "title  clearing nest" auto
    "ant    clearing nest" minmax(0, 1fr)
    "paints paints   nest" auto
    "footer footer   footer" auto
    / auto minmax(0, 1fr) auto;
}
#clearing { grid-area: clearing; }

.panel {
  position: relative;
  box-sizing: border-box;
  margin: 0;
  padding: 0.6rem 0.9rem;
  border-radius: 12px;
  color: #fdf1dc;
  background: rgb(38 20 20 / 0.9);
  box-shadow: 0 2px 14px rgb(30 10 10 / 0.3);
  font-size: 0.85rem;
  line-height: 1.35;
  font-variant-numeric: tabular-nums;
  user-select: none;
}
.panel p, .panel dd { margin: 0; }
.panel small, .panel dt { color: #d9bfa3; font-size: 0.75rem; }

/* Panels with nothing to press let the pointer through to the desert. */
.title, .ledger, .no-gpu { pointer-events: none; }

.title { grid-area: title; place-self: start; max-width: min(17.5rem, 100vw - 36.25rem); }
.title button { float: right; margin: -0.2rem -0.5rem 0 0; background: none; pointer-events: auto; }
.title.folded { padding: 0.3rem; }
.title.folded button { margin: 0; }
.title h1 { margin: 0 0 0.15rem; font-size: 1.4rem; font-weight: 600; }
.title ul { margin: 0.4rem 0 0; padding: 0; list-style: none; color: #d9bfa3; }
.title li { margin: 0; }
.title b { color: #ffd166; font-weight: 600; }

.toolbar { grid-area: toolbar; place-self: start end; display: flex; align-items: center; gap: 0.5rem; }
.toolbar p { display: grid; min-width: 12rem; }
.toolbar .sky { width: 1.4rem; height: 1.4rem; color: #ffd166; }

/* Each sign has a column of its own, and a sum that's too long for the window wraps. */
.ledger { grid-area: footer; place-self: end center; display: flex; flex-wrap: wrap; gap: 0 var(--beside-sign); white-space: nowrap; --beside-sign: 0.5rem; }
.ledger div { display: grid; grid-template: "sign figure" ". label" / auto 1fr; justify-items: center; align-content: start; }
.ledger dt { grid-area: label; }
.ledger dd { grid-area: figure; min-width: 3.2rem; text-align: center; font-size: 1rem; font-weight: 600; }
.ledger div + div::before { content: "+"; grid-area: sign; align-self: center; margin-right: var(--beside-sign); color: #d9bfa3; }
.ledger div:last-child::before { content: "="; }
.ledger div:last-child dd { color: #ffd166; }

/* art/paint.stet has the same three colors. */
.paint-pink { --paint: #ff4fc3; }
.paint-green { --paint: #7dff3a; }
.paint-blue { --paint: #35d7ff; }
.dab { flex: none; width: 0.7rem; height: 0.7rem; border-radius: 50%; background: var(--paint); }

.paintbox { grid-area: paints; place-self: end start; display: flex; gap: 0.1rem; margin-bottom: 0.35rem; padding: 0.2rem; white-space: nowrap; }
.paintbox button { gap: 0.3rem; padding-inline: 0.45rem; color: inherit; }
.paintbox [aria-pressed="true"] { box-shadow: inset 0 0 0 2px var(--paint); }

.inspector, .ant { grid-area: nest; align-self: start; width: 19.5rem; max-height: calc(100% - 2 * var(--edge)); margin: var(--edge) 0; overflow-y: auto; display: grid; gap: 0.55rem; }
.inspector header, .ant header { display: flex; align-items: center; }
.inspector h2, .ant h2 { flex: 1; margin: 0; font-family: var(--font-heading); font-size: 1.1rem; }
.nest { display: grid; gap: inherit; }
.nest .mood { min-height: 2.7em; }
.panel figure { margin: 0; }
.panel figcaption { margin-top: 0.2rem; color: #d9bfa3; font-size: 0.75rem; }
.nest dl, .totals { display: flex; justify-content: space-between; margin: 0; }
.nest dd, .totals dd { font-weight: 600; }

.doorway { display: grid; grid-template-columns: repeat(8, 1fr); gap: 5px; height: 5.5rem; margin: 0 0 1.25rem; padding: 0; list-style: none; }
.doorway li { position: relative; margin: 0; border-radius: 4px; background: rgb(255 255 255 / 0.07); }
.doorway button { position: absolute; inset: 0; width: 100%; min-height: 0; padding: 0; border-radius: 4px; }
.doorway button:hover { background: rgb(255 255 255 / 0.12); }
.doorway .tag { position: absolute; inset: 100% 0 auto; margin-top: 2px; border-radius: 4px; color: #d9bfa3; font-size: 0.7rem; line-height: 1rem; text-align: center; }
.doorway li:not(.paint-none) .tag { background: var(--paint); color: #1c0e0e; font-weight: 700; }
.doorway p { grid-column: 1 / -1; place-self: center; color: #d9bfa3; }
.doorway .bar { position: absolute; inset: auto 0 0; border-radius: 4px; background: linear-gradient(#ffe27a, #ff8a2a); transition: height 0.1s linear; }
.doorway .line { position: absolute; left: -1px; right: -1px; border-top: 2px solid #fff; }

.chart { display: block; width: 100%; height: 4rem; overflow: visible; border-radius: 4px; background: rgb(255 255 255 / 0.07); fill: #8a5a35; }
.chart rect { fill: rgb(130 160 255 / 0.4); shape-rendering: crispEdges; }
.chart polyline { fill: none; stroke-width: 1.5; stroke-linejoin: round; vector-effect: non-scaling-stroke; }
.chart .returns { stroke: #ffd166; }
.chart .departures { stroke: #7fe3d4; }

.ant { display: flex; flex-direction: column; overflow: hidden; }
.ant:not(.compact) { grid-area: ant; width: 17.5rem; }
.ant:not(.compact) .leaf { min-height: 5rem; }
.ant header { gap: 0.4rem; }
.ant h2 { line-height: 1.1; }
.ant h2 small { display: block; font-family: var(--font-sans); font-weight: 400; }
.ant .now { flex: none; display: grid; align-content: start; gap: 0.3rem; min-height: 10.4rem; }
.ant .leaf { flex: auto; min-height: 0; margin: 0 -0.4rem; padding: 0 0.4rem; overflow-y: auto; gap: 0.2rem; }

/* A compact card keeps its size whatever she's doing, so that the clearing doesn't jump about. */
.ant.compact { height: 17.5rem; gap: 0.2rem; padding-block: 0.3rem 0.5rem; }
.ant.compact .now { min-height: 0; }
.ant [role="tablist"] { flex: none; margin: 0; }
.ant [role="tab"] { flex: 1; justify-content: center; min-height: 2rem; padding-block: 0; }
main:has(.compact) .title { display: none; }

.counts { display: block; width: 100%; border-radius: 4px; background: rgb(255 255 255 / 0.07); fill: none; stroke-width: 4; }
.counts polyline { stroke: var(--paint); stroke-linejoin: round; }
.counts .latest { fill: var(--paint); }
.counts .threshold { stroke: #fff; }
.counts .loaded { fill: #ffd166; }
.counts .empty-handed { stroke: #b9c4d6; stroke-width: 3; }
.key { white-space: nowrap; }
.key::before { content: ""; display: inline-block; box-sizing: border-box; width: 0.6rem; height: 0.6rem; margin: 0 0.25rem 0 0.2rem; }
.key.outside::before { background: #8a5a35; }
.key.held::before { background: rgb(130 160 255 / 0.55); }
.key.returns::before, .key.departures::before { height: 2px; vertical-align: middle; background: #ffd166; }
.key.departures::before { background: #7fe3d4; }
.key.loaded::before { border-radius: 50%; background: #ffd166; }
.key.empty-handed::before { border: 1.5px solid #b9c4d6; border-radius: 50%; }

.water { height: 0.9rem; border-radius: 4px; overflow: hidden; background: rgb(255 255 255 / 0.07); }
.water span { display: block; height: 100%; background: #3fcdee; transition: width 0.1s linear; }

.ant .blank { margin-top: 0.5rem; color: #d9bfa3; }
.diary { margin: 0.4rem 0 0; padding: 0; list-style: none; font-size: 0.8rem; }
.diary li { display: grid; grid-template-columns: 4.9rem 1fr; align-items: baseline; margin: 0; padding: 0.15rem 0; border-top: 1px solid rgb(255 255 255 / 0.08); }

.guide { width: min(38rem, 100% - 2rem); font-size: 0.9rem; }
.guide h2 { outline: none; }
.guide p { color: inherit; }

/* Messages lie in the nest's part of the grid, so they can't hide the clearing or the toolbar. If
   there are too many for it, the older ones have to be scrolled to. */
main::after { content: ""; grid-area: nest; margin-block: var(--edge); anchor-name: --messages; }
.toasts { width: 19.5rem; max-width: calc(100vw - 2 * var(--edge)); overflow-y: auto; }
.toast { flex-wrap: wrap; row-gap: 0.25rem; border-color: #d9bfa3; box-shadow: none; font-size: 0.9rem; }
.toast:first-child { margin-top: 0; }
.toast:has([aria-keyshortcuts]) > span { flex-basis: 100%; }
.toast-dismiss { margin-left: auto; }

@supports (anchor-name: --messages) {
  .toasts { position-anchor: --messages; --toasts-inset: auto anchor(right) anchor(bottom) auto; max-height: anchor-size(height) !important; }
}

.no-gpu { position: fixed; top: 50%; left: 50%; translate: -50% -50%; font-size: 1.1rem; }

/* The panels grow with the browser's font, so the window is measured by that font too. */
@media (width >= 78.75em) {
  .paintbox { grid-area: footer; margin: 0; }
}

/* Here the toolbar has no room to grow, so its seven buttons share the width of six. */
@media (width <= 57.5em) {
  .toolbar { gap: 0.25rem; --button-width: 1.6875rem; }
  .toolbar .sky { margin-right: 0.25rem; }
  .toolbar button { flex: none; width: var(--button-width); min-width: 0; padding-inline: 0; }
}

@media (width <= 57.5em) and (pointer: coarse) {
  .toolbar { --button-width: 2.3125rem; }
}

/* Here the title is at its narrowest, and its name should still fit on a line. */
@media (width <= 51em) {
  .title h1 { font-size: 1.1rem; }
}

/* A small window gets smaller panels. */
@media (width <= 47.5em), (height < 31.25em) {
  :root { --edge: 8px; }
  .title h1 { font-size: 1.1rem; }
  .title p { display: none; }
  .inspector { gap: 0.2rem; padding-block: 0.3rem 0.5rem; }
  .nest .mood { min-height: 0; font-size: 0.75rem; }
  .doorway { height: 2.5rem; gap: 3px; }
  .chart { height: 3rem; }
  .ledger { padding: 0.5rem 0.6rem; --beside-sign: 0.2rem; }
  .ledger dt { font-size: 0.62rem; }
  .ledger dd { min-width: 0; font-size: 0.8rem; }
}

/* In a low one, the nest's panel goes down beside the ledger. */
@media (width > 47.5em) and (height < 31.25em) {
  main { grid-template-areas: "title toolbar toolbar" "title clearing nest" "ant clearing nest" "paints paints nest" "footer footer nest"; }
  .paintbox { grid-area: paints; margin-bottom: 0.35rem; }
  .inspector, .ant { max-height: calc(100% - var(--edge)); margin-bottom: 0; }
  main::after { margin-bottom: 0; }
  .ledger { justify-self: start; }
}

/* In a narrow one, they go right across it. */
@media (width <= 47.5em) {
  main { grid-template: "top" minmax(0, max-content) "clearing" minmax(var(--least-clearing, 0px), 1fr) "paints" auto "toolbar" auto "footer" auto / minmax(0, 1fr); }
  .title { grid-area: top; max-width: none; }
  .title:not(.folded) { justify-self: stretch; }
  .title ul { display: flex; flex-wrap: wrap; gap: 0 0.8rem; margin: 0; font-size: 0.75rem; }
  .paintbox { max-width: 100%; margin: 0.35rem 0 0; overflow-x: auto; }
  .paintbox button { flex: none; }
  main::after { grid-area: top / 1 / paints / -1; margin: 0; }
  main:has(.inspector, .ant)::after { grid-area: top; }
  .toolbar { justify-self: stretch; gap: 0.2rem; margin: 0.35rem 0; padding: 0.3rem 0.6rem; }
  .toolbar p { flex: 1; min-width: 0; }
  .toolbar .sky { display: none; }
  .toolbar .take-back { order: -1; }
  main:has(.inspector) .title { display: none; }
  .inspector, .ant { grid-area: top; width: auto; max-height: 100%; margin: 0; }
  /* A visited door's wedges span 23% of the window's shorter side. */
  main:has(.inspector) { --least-clearing: 24vmin; }
  main:has(.ant) { --least-clearing: max(22vh, 24vmin); }
  .ledger { justify-self: stretch; }
  .ledger div { flex: auto; }
}

/* On a small phone that's held sideways, there's only room beside the nest's panel. */
@media (520px <= width <= 47.5em) and (height < 31.25em) and (orientation: landscape) {
  main { grid-template: "top top" auto "clearing nest" minmax(0, 1fr) "paints nest" auto "toolbar toolbar" auto "footer footer" auto / minmax(0, 1fr) auto; }
  .inspector, .ant, main:has(.inspector, .ant)::after { grid-area: nest; }
  .inspector, .ant, .toasts { width: min(18.5rem, 57vw); }

  @media (width <= 760px), (width < 39em) {
    .paintbox span { position: absolute; width: 1px; overflow: hidden; opacity: 0; }
  }
}

/* Buttons that suit a finger leave no room for words beside them. */
@media (width <= 27.5em) {
  .toolbar { flex-wrap: wrap; justify-content: space-between; --button-width: min(2.75rem, (100vw - 3.75rem) / 7); }
  .toolbar p { order: -2; flex-basis: 100%; display: flex; justify-content: space-between; align-items: baseline; }
}

@media (width <= 23.75em) {
  .ledger { padding-inline: 0.4rem; }
  .ledger dt { width: min-content; white-space: normal; text-align: center; line-height: 1.1; font-size: 0.58rem; }
  .ledger div:first-child dt { width: 3.4em; }
  .ledger dd, .ledger div::before { font-size: 0.7rem; }
}

/* With a large font on a phone that's held sideways, the title has room for just its name. */
@media (height < 17em) {
  .title h1 { display: inline-block; }
  .title ul { display: none; }
}
