@import "stet/look";

@palette { color: #f2b632; gray: warm }

:root {
  --font-size: 14px;
  --font-heading: "Iowan Old Style", "Palatino Linotype", Palatino, Georgia, serif;
  --clockwise: #ffcf5c;
  --counterclockwise: #8fb8ff;
  --split: #3fe8c0;
  --merge: #ff4f9e;
  --graze: #d8d8d8;
  --pebble: #b4c0cc;
  --resize: #ffe9b0;
  --glass: rgb(14 16 14 / 0.92);
}

html, body { margin: 0; height: 100%; }

main { display: grid; height: 100dvh; grid-template: "stage panel" minmax(0, 1fr) / minmax(0, 1fr) 380px; }

.stage { grid-area: stage; position: relative; overflow: hidden; background: #0b1c24; }
.stage canvas { position: absolute; inset: 0; width: 100%; height: 100%; touch-action: none; }
.stage .alert { position: absolute; inset: 40% 1rem auto; }

.numbers { position: absolute; inset: 0; width: 100%; height: 100%; pointer-events: none; }
.numbers text { font-size: 11px; font-weight: 700; text-anchor: middle; dominant-baseline: central; }
.numbers text { fill: white; stroke: #160c06; stroke-width: 4px; stroke-linejoin: round; paint-order: stroke; }

.pointer { position: absolute; width: 10px; height: 10px; translate: -50% -50%; pointer-events: none; }
.pointer { border-radius: 50%; background: white; box-shadow: 0 0 0 3px #160c06; }

.lenses { position: absolute; top: 12px; left: 12px; background: var(--glass); }
.segmented [aria-pressed="true"] { background: #ffe9b0; color: #24130a; }
.back { position: absolute; z-index: 1; top: 56px; left: 12px; background: var(--glass); }

.legend { grid-area: stage; place-self: start end; position: relative; margin: 12px; list-style: none; }
.legend { padding: 6px 12px; border-radius: 8px; background: var(--glass); }
.legend li { display: flex; align-items: center; gap: 0.45em; margin: 0; }
.legend li::before { content: ""; width: 0.8em; height: 0.8em; border-radius: 50%; }
.splits::before { background: var(--split); }
.merges::before { background: var(--merge); }
.both::before { background: linear-gradient(to right, var(--split) 50%, var(--merge) 50%); }
.legend .grazes::before { height: 1px; border-radius: 0; background: var(--graze); }

.hint { position: absolute; inset: auto 120px 12px; width: fit-content; margin: 0 auto; padding: 6px 16px; }
.hint { border-radius: 16px; background: var(--glass); text-align: center; }

.help { width: min(34rem, 92vw); }
.help p { color: inherit; }
.help h2 { font: 22px var(--font-heading); color: #ffe9b0; }

aside { grid-area: panel; display: flex; flex-direction: column; gap: 14px; padding: 18px 20px; overflow-y: auto; }
aside h1 { font-size: 25px; font-weight: 500; color: #ffe9b0; }
section h2 { font: 600 11px var(--font-sans); letter-spacing: 0.09em; text-transform: uppercase; }
section h2, aside small, aside dt { color: var(--muted-foreground); }
aside section { display: grid; gap: 9px; padding-top: 12px; border-top: 1px solid var(--border); }
aside header { display: flex; justify-content: space-between; align-items: baseline; }
aside header, .counts, .tally { font-variant-numeric: lining-nums tabular-nums; }

.counts { display: grid; grid-template-columns: repeat(3, 1fr); gap: 0; margin: 0; }
.counts div { display: flex; flex-direction: column-reverse; text-align: center; }
.counts dd { margin: 0; font-family: var(--font-heading); font-size: 44px; line-height: 48px; }
.counts dt { font-size: 12px; }
.counts .turn dd { font-size: 28px; }
.clockwise { color: var(--clockwise); }
.counterclockwise { color: var(--counterclockwise); }

.history { display: grid; gap: 4px; margin: 0; }
.history svg { width: 100%; overflow: visible; }
.history rect { fill: rgb(255 255 255 / 0.035); }
.history polyline { fill: none; stroke: currentColor; stroke-width: 2; stroke-linejoin: round; }
.history polyline.dashed { stroke-width: 1.25; stroke-dasharray: 4 3; opacity: 0.8; }
.history .reached { stroke: white; stroke-width: 1.5; stroke-dasharray: 0 3; stroke-linecap: round; }
.history text { fill: currentColor; font-size: 12px; }
.solid text { stroke: var(--background); stroke-width: 2; paint-order: stroke; }
.scale line { stroke: var(--muted-foreground); }
.scale text { fill: var(--muted-foreground); font-size: 11px; text-anchor: middle; }
.scale .last { text-anchor: end; }
.scale .pebble { fill: var(--pebble); }
.scale .resize { fill: var(--resize); }

.history figcaption { display: flex; gap: 10px; margin: 0; font-size: 11px; color: var(--muted-foreground); }
.history span { display: flex; align-items: center; gap: 4px; white-space: nowrap; }
.history span::before { content: ""; flex: none; }
span.solid::before { width: 15px; border-top: 2px solid var(--foreground); }
span.dashed::before { width: 15px; border-top: 2px dashed var(--foreground); }
span.pebble { margin-left: auto; }
span.pebble::before { width: 7px; height: 7px; border-radius: 50%; background: var(--pebble); }
span.resize::before { width: 8px; height: 8px; clip-path: polygon(50% 0, 100% 100%, 0 100%); background: var(--resize); }

.slider { display: grid; grid-template-columns: auto 1fr auto; gap: 10px; align-items: center; }
.buttons { display: grid; grid-auto-flow: column; grid-auto-columns: 1fr; gap: 8px; }
.steps { display: grid; grid-template-columns: 1fr 1fr; gap: 6px; }
.steps button { padding-inline: 4px; font-size: 13px; }
.go { display: grid; grid-template-columns: auto minmax(0, 1fr) auto; gap: 4px 8px; align-items: center; }
.go small { grid-column: 1 / -1; }
.tally { display: grid; grid-template-columns: minmax(0, 1fr) minmax(15em, auto); gap: 8px; align-items: center; text-align: end; }
aside .segmented { display: flex; width: 100%; }
aside .segmented button { flex: 1; padding-inline: 4px; }

.endings header { align-items: center; }
.endings table { width: 100%; min-width: 0; table-layout: fixed; font-variant-numeric: tabular-nums; }
.endings :is(th, td) { min-width: 0; height: 36px; padding: 0 4px; white-space: normal; line-height: 1.15; }
.endings th { height: 24px; font-size: 12px; }
.endings th:first-child { width: 48px; }
.endings th:nth-child(3) { width: 104px; }
.endings th:last-child { width: 40px; }
.toasts { --toasts-inset: 96px auto auto 12px; }

/* On a laptop or a projector, a closer panel keeps the first endings in sight below the tally. */
@media (min-width: 961px) and (max-height: 860px) {
  aside { gap: 8px; padding-block: 12px; }
  aside section { gap: 6px; padding-top: 8px; }
}

/* A small picture has no corner to spare, so the legend goes at the top of the panel. */
@media (max-width: 960px) {
  main { grid-template: "stage legend" auto "stage panel" minmax(0, 1fr) / minmax(0, 1fr) 380px; }
  .legend { grid-area: legend; place-self: stretch; display: flex; flex-wrap: wrap; gap: 0 14px; margin: 0; }
  .legend { padding: 4px 20px; border-bottom: 1px solid var(--border); border-radius: 0; font-size: 11px; }
}

/* The hint needs most of a small picture's width, so the zoom buttons stand in a column beside it. */
@media (max-width: 960px) and (orientation: landscape), (min-width: 761px) and (max-width: 960px) {
  .stage .zoomable-buttons { flex-direction: column; }
  .hint { inset: auto 48px 8px 8px; padding: 4px 10px; border-radius: 10px; font-size: 12px; line-height: 1.25; }
}

/* Beside the panel, a small phone's picture is narrower than the view buttons would like to be. */
@media (max-width: 760px) and (orientation: landscape) {
  .lenses { inset: 6px 6px auto; display: flex; flex-wrap: wrap; width: auto; }
  .lenses button { flex: auto; padding-inline: 4px; font-size: 12px; }
}

/* On the smallest phones, they take two rows. */
@media (max-width: 639px) and (orientation: landscape) {
  .lenses button { flex-basis: 40%; }
  .back { top: 94px; left: 6px; }
  .toasts { --toasts-inset: 144px auto auto 12px; }
}

/* On a narrow screen the flower stays at the top, and the panel scrolls below it. */
@media (max-width: 760px) and (orientation: portrait) {
  main { grid-template: "stage" min(110vw, 58dvh) "legend" auto "panel" minmax(0, 1fr) / minmax(0, 1fr); }
  .lenses { top: 6px; left: 50%; translate: -50% 0; }
  .back { inset: auto auto 8px 8px; }
  .hint { display: none; }
}
