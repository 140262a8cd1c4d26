@import "stet/look";

@palette { color: #f2b134; gray: warm }

:root { --font-heading: "Iowan Old Style", Palatino, Georgia, serif; --edge: 12px; }
html, body { margin: 0; height: 100%; overflow: hidden; background: #b9794a; }

canvas { position: fixed; inset: 0; width: 100%; height: 100%; touch-action: none; user-select: none; cursor: crosshair; }
canvas.holding { cursor: grabbing; }

.panel {
  position: fixed;
  margin: 0;
  padding: 0.6rem 0.9rem;
  border-radius: 12px;
  color: #fdf1dc;
  background: rgb(38 20 20 / 0.9);
  box-shadow: 0 2px 14px rgb(30 10 10 / 0.3);
  font-size: 0.85rem;
  line-height: 1.35;
  font-variant-numeric: tabular-nums;
  user-select: none;
}
.panel p, .panel dd { margin: 0; }
.panel small, .panel dt { color: #d9bfa3; font-size: 0.75rem; }

/* Panels with nothing to press let the pointer through to the desert. */
.title, .ledger, .no-gpu { pointer-events: none; }

.title { top: var(--edge); left: var(--edge); max-width: min(17.5rem, 100% - 36.25rem); }
.title h1 { margin: 0 0 0.15rem; font-size: 1.4rem; font-weight: 600; }
.title ul { margin: 0.4rem 0 0; padding: 0; list-style: none; color: #d9bfa3; }
.title li { margin: 0; }
.title b { color: #ffd166; font-weight: 600; }

.toolbar { top: var(--edge); right: var(--edge); display: flex; align-items: center; gap: 0.5rem; }
.toolbar p { display: grid; min-width: 12rem; }
.toolbar .sky { width: 1.4rem; height: 1.4rem; color: #ffd166; }

.ledger { bottom: var(--edge); left: 50%; translate: -50%; display: flex; gap: 1.5rem; white-space: nowrap; }
.ledger div { position: relative; display: flex; flex-direction: column-reverse; align-items: center; min-width: 3.2rem; }
.ledger dd { font-size: 1rem; font-weight: 600; }
.ledger div + div::before { content: "+"; position: absolute; top: 0.1rem; left: -1.05rem; color: #d9bfa3; }
.ledger div:last-child::before { content: "="; }
.ledger div:last-child dd { color: #ffd166; }

.inspector { top: calc(var(--edge) + 4.1rem); right: var(--edge); width: 19.5rem; display: grid; gap: 0.55rem; }
.inspector header { display: flex; align-items: center; }
.inspector h2 { flex: 1; margin: 0; font-family: var(--font-heading); font-size: 1.1rem; }
.inspector .mood { min-height: 2.7em; }
.inspector figure { margin: 0; }
.inspector figcaption { margin-top: 0.2rem; color: #d9bfa3; font-size: 0.75rem; }
.inspector dl { display: flex; justify-content: space-between; margin: 0; }
.inspector dd { font-weight: 600; }

.doorway { display: grid; grid-template-columns: repeat(8, 1fr); gap: 5px; height: 5.5rem; margin: 0; padding: 0; list-style: none; }
.doorway li { position: relative; margin: 0; border-radius: 4px; background: rgb(255 255 255 / 0.07); }
.doorway p { grid-column: 1 / -1; place-self: center; color: #d9bfa3; }
.doorway .bar { position: absolute; inset: auto 0 0; border-radius: 4px; background: linear-gradient(#ffe27a, #ff8a2a); transition: height 0.1s linear; }
.doorway .line { position: absolute; left: -1px; right: -1px; border-top: 2px solid #fff; }

.chart { display: block; width: 100%; height: 3rem; border-radius: 4px; background: rgb(255 255 255 / 0.07); fill: #e9a65a; }

.guide { width: min(38rem, 100% - 2rem); font-size: 0.9rem; }
.guide h2 { outline: none; }
.guide p { color: inherit; }
.toasts { --toasts-inset: auto var(--edge) 7.5rem auto; }

.no-gpu { top: 50%; left: 50%; translate: -50% -50%; font-size: 1.1rem; }

/* A small window gets smaller panels. */
@media (max-width: 760px), (max-height: 499px) {
  :root { --edge: 8px; }
  .inspector { max-height: calc(100% - 5.1rem); overflow-y: auto; grid-template-columns: 1fr 1fr; gap: 0.3rem 0.7rem; }
  .inspector > :not(figure) { grid-column: 1 / -1; }
  .inspector .mood { min-height: 0; font-size: 0.75rem; }
  .doorway, .chart { height: 3rem; gap: 3px; }
  .ledger { left: var(--edge); translate: none; gap: 0.7rem; padding: 0.5rem 0.6rem; }
  .ledger dt { font-size: 0.62rem; }
  .ledger dd { font-size: 0.8rem; }
  .ledger div + div::before { top: 0; left: -0.7rem; }
}

/* In a narrow one, they go right across it. */
@media (max-width: 760px) {
  .title { right: var(--edge); max-width: none; }
  .title h1 { font-size: 1.1rem; }
  .title p { display: none; }
  .title ul { display: flex; flex-wrap: wrap; gap: 0 0.8rem; margin: 0; font-size: 0.75rem; }
  .toolbar { top: auto; bottom: calc(var(--edge) + 3.4rem); left: var(--edge); gap: 0.2rem; padding: 0.3rem 0.6rem; }
  .toolbar p { flex: 1; min-width: 0; }
  .toolbar .sky { display: none; }
  main:has(.inspector) .title { display: none; }
  .inspector { top: var(--edge); left: var(--edge); width: auto; max-height: calc(100% - 8.6rem); }
  .ledger { right: var(--edge); justify-content: space-between; }
  .ledger div { min-width: 0; }
}

/* Buttons that suit a finger leave no room for words beside them. */
@media (max-width: 440px) {
  .toolbar { flex-wrap: wrap; justify-content: center; }
  .toolbar p { flex-basis: 100%; display: flex; justify-content: space-between; align-items: baseline; }
  .inspector { max-height: calc(100% - 11rem); }
}
