@import "stet/look";

@palette { color: #f0a05a; gray: cool }

:root {
  --font-heading: "Iowan Old Style", "Palatino Linotype", Palatino, Georgia, serif;
  --copper: #f0a674;
  --clockwise: rgb(255 206 92);
  --anticlockwise: rgb(110 226 255);
  --line: #22313d;
}

/* The words grow with the picture on a large screen. */
html { font-size: max(100%, min(1.8dvh, 1.05vw)) }
html, body { background: #080e14 }

/* The stage is as large as it can be with the tools still in the window. */
.lab {
  --stage-width: max(34rem, (100dvh - 11.25rem) * 4 / 3);
  --side-width: 22rem;
  box-sizing: content-box;
  max-width: calc(var(--stage-width) + 1.5rem + var(--side-width));
  margin: 0 auto;
  padding: 0.5rem 1.25rem;
  background: none;
}

.lab > header {
  display: flex;
  flex-wrap: wrap;
  align-items: center;
  justify-content: space-between;
  gap: 0 1.5rem;
  margin-bottom: 0.75rem;
}

[role=tablist] { width: var(--side-width); margin: 0; justify-content: space-between }

.experiment { display: grid; grid-template-columns: minmax(0, 1fr) var(--side-width); gap: 1rem 1.5rem; padding: 0 }

h1 { margin: 0; font-size: 1.7rem; font-weight: 500 }
h1 em { color: var(--copper) }

main, aside { display: flex; flex-direction: column; gap: 0.75rem; min-width: 0 }
aside { gap: 1rem }

/* A finger on the picture can't scroll, so even in a low window it has to fit under the header. */
.stage {
  container-type: inline-size;
  position: relative;
  width: min(100%, max(18rem, (100svh - 6.25rem) * 4 / 3));
  margin-inline: auto;
  aspect-ratio: 4 / 3;
  border-radius: 0.75rem;
  box-shadow: 0 0 0 1px var(--line);
}

.stage canvas { position: absolute; inset: 0; width: 100%; height: 100%; border-radius: inherit }
#bench { touch-action: none; cursor: grab }
#bench:active { cursor: grabbing }
#bench.marking { cursor: crosshair }

/* These have room for their longest words, so that the tools under them never move. */
.remarks { display: flex; align-items: center; gap: 0.75rem; height: 2.4em; margin-block: -0.6rem; font-size: 0.85rem; line-height: 1.15 }
.hint { flex: 1; margin: 0; color: #f3dcc3 }
.trial { flex: none; max-width: 36%; margin: 0; color: var(--muted-foreground); text-align: right }
.trial b { color: white; white-space: nowrap }
.trial.running { color: var(--copper) }
.trial.running::before { content: ""; display: inline-block; width: 0.6em; height: 0.6em; margin-right: 0.45em; border-radius: 50%; background: currentColor }

.captions { position: absolute; inset: auto 0 0; height: 6.2%; margin: 0; padding: 0; list-style: none; pointer-events: none }
.captions li {
  position: absolute;
  top: 50%;
  margin: 0;
  translate: -50% -50%;
  color: #a9bfca;
  font-size: clamp(0.62rem, 1.75cqw, 0.95rem);
  background: #091b22;
  box-shadow: 0 0 0.3em 0.2em #091b22;
  line-height: 1;
  white-space: nowrap;
}
.captions b { color: white; font-variant-numeric: tabular-nums }

/* A narrow picture has no room for captions side by side, unless each figure goes under its metal. */
@container (width < 25rem) {
  .captions li:not(:only-child) { top: auto; bottom: 0.15em; translate: -50% 0; text-align: center }
  .captions li:not(:only-child) b { display: block }
}

.tools { display: flex; flex-wrap: wrap; align-items: center; gap: 0.5rem 0.375rem }

/* They're snug, so that the three tools fit beside the orange button on a small phone. */
.tools button:not(.icon) { gap: 0.25rem; padding-inline: 0.45rem }

.switches { display: flex; gap: 0.25rem; margin-left: auto }
.tools [aria-pressed=true] { color: var(--copper) }

.key { display: flex; flex-wrap: wrap; align-items: baseline; gap: 0 1rem; color: var(--muted-foreground); font-size: 0.8rem }
.key b { color: white }
.key .clockwise { color: var(--clockwise) }
.key .anticlockwise { color: var(--anticlockwise) }
.key button { margin-left: auto; font-size: inherit }

.explanation { width: 36rem }
.explanation p { color: inherit }
.explanation h2:focus { outline: none }

.story { margin: 0; font: 1.1rem/1.4 var(--font-heading) }

.goals h2, .notebook h2 { display: flex; justify-content: space-between; align-items: baseline; margin: 0 0 0.35rem; color: var(--copper); font-size: 1.05rem }
.goals small, .notebook small { color: var(--muted-foreground); font: 0.8rem var(--font-sans) }
.goals ul { display: grid; gap: 0.35rem; margin: 0; padding: 0; list-style: none }
.goals li { display: flex; gap: 0.5rem; margin: 0; line-height: 1.35 }
.goals svg { flex: none; margin-top: 0.1rem; color: var(--muted-foreground) }
.goals .done { color: var(--muted-foreground) }
.goals .done svg { color: #6fdc9c }

.meters { display: grid; grid-template-columns: 1fr 1fr; gap: 0.5rem 1rem; margin: 0 }
.meters dt { color: var(--muted-foreground); font-size: 0.8rem }
.meters dd { margin: 0; color: var(--muted-foreground); white-space: nowrap }
.meters b { color: var(--foreground); font-size: 1.4rem; line-height: 1.1; font-variant-numeric: tabular-nums }

.chart { margin: 0; color: var(--muted-foreground); font-size: 0.8rem }
.chart svg { display: block; width: 100%; max-width: 30rem }
.chart line { stroke: var(--line) }
.chart text { fill: currentColor; font-size: 11px; text-anchor: middle }
.chart text.speed { text-anchor: end }
.chart polyline { fill: none; stroke: var(--ink); stroke-width: 1.5; stroke-linejoin: round }
.chart polyline.latest { stroke-width: 2.5 }
.chart polyline.no-metal { stroke-dasharray: 2 3 }
.chart .latest { --ink: white }
.chart .earlier { --ink: #c77b48 }
.chart .no-metal { --ink: #8da2b3; --dashes: dotted }
.chart text.pin { fill: var(--ink); font-weight: 700; stroke: #080e14; stroke-width: 3; paint-order: stroke }
.pin-0 { --ink: #6fdc9c }
.pin-1 { --ink: #ff8fd0 }
.pin-2 { --ink: #6eb4ff }
.chart figcaption { display: flex; flex-wrap: wrap; gap: 0 0.7rem; margin: 0; font-size: inherit }
.chart span::before { content: ""; display: inline-block; width: 0.8rem; margin: 0 0.3rem 0.25em 0; border-top: 2px var(--dashes, solid) var(--ink) }

.pieces { display: grid; gap: 0.25rem; margin: 0; padding: 0; list-style: none }
.pieces li { display: grid; grid-template-columns: 5rem 1fr 6rem; align-items: center; gap: 0.5rem }
.pieces small { color: var(--muted-foreground); text-align: right; font-variant-numeric: tabular-nums }

.notebook { display: grid; gap: 0.5rem; outline: none }
.notebook h2, .notebook p { margin: 0; gap: 0 0.5rem }
.notebook p { font-size: 0.85rem }
.notebook .segmented { display: flex; width: 100% }
.notebook .segmented button { flex: auto; font-size: 0.8rem }
.notebook ol { display: grid; grid-template-columns: repeat(auto-fill, minmax(min(18rem, 100%), 1fr)); gap: 0.5rem; margin: 0; padding: 0; list-style: none }
.notebook li { display: grid; grid-template-columns: 1fr auto; align-items: center; gap: 0.3rem; margin: 0; padding: 0.5rem 0.5rem 0.25rem; border: 1px solid var(--line); border-radius: 0.5rem }
.notebook li[aria-current] { border-color: var(--copper); background: #f0a67418 }
.notebook h3 { margin: 0; font: 600 0.9rem/1.5rem var(--font-sans) }

.findings, .actions { grid-column: 1 / -1; display: flex; justify-content: space-between }
.findings > div { flex: 1; display: grid; justify-items: center; font-size: 0.85rem }
.findings canvas { width: 4rem; height: 4rem }
.findings b { font-size: 1.15rem; font-variant-numeric: tabular-nums }
.findings > :only-child { grid-template: "picture metal figure" "picture sawn figure" / auto 1fr auto; justify-items: start; align-items: center; column-gap: 0.75rem }
.findings > :only-child canvas { grid-area: picture }
.findings > :only-child .metal { grid-area: metal; align-self: end }
.findings > :only-child small { grid-area: sawn; align-self: start }
.findings > :only-child b { grid-area: figure; font-size: 1.3rem }
.actions { flex-wrap: wrap }
.actions button { padding-inline: 0.3rem; gap: 0.25rem }
.actions [aria-pressed=true] { color: var(--ink) }
.actions [aria-pressed=true] svg { fill: currentColor }

/* The entries scroll by themselves, so that the chart and the picture stay in sight. */
@media (width > 54rem) {
  .notebook ol { max-height: max(14rem, 100dvh - 23rem); overflow-y: auto; scrollbar-width: thin }
}

@media (width > 54rem) and (height > 38rem) {
  main { position: sticky; top: 0.5rem; align-self: start }
}

@media (max-width: 54rem) {
  .lab { --side-width: 100%; padding: 0.5rem 0.5rem 2rem }
  .experiment { grid-template-columns: minmax(0, 1fr) }
  h1 { font-size: 1.35rem }
  .remarks { font-size: 0.75rem }
}

@media (max-width: 22rem) {
  .tools button { font-size: 0.875rem }
}
