@import "stet/look";

@palette { color: #1f5f7a; gray: warm; buttons: ink }

/* Jewelry, dust and leftover each keep one color, in every drawing and in the chart. */
:root {
  --paper: #faf7f0;
  --ink: #1e1c19;
  --soft-ink: #5f5a52;
  --hairline: #d5cfc2;
  --jewelry: #1f5f7a;
  --jewelry-tint: #d3e6ed;
  --dust: #e3a63d;
  --leftover: #c5cacf;
  --trouble: #b92f24;
  --ready: #23693f;
  --font-serif: Georgia, "Iowan Old Style", "Liberation Serif", "Times New Roman", serif;
  --font-sans: "Helvetica Neue", Helvetica, Arial, "Liberation Sans", sans-serif;
  --font-heading: var(--font-serif);
  --radius: 3px;
}

html, body, .light { background: var(--paper); color: var(--ink) }
main { max-width: 76rem; margin: 0 auto; padding: 0 1.5rem 4rem }

/* The masthead and the numbered steps */

.job-bar {
  position: sticky;
  top: 0;
  z-index: 5;
  display: flex;
  align-items: center;
  gap: 0.25rem;
  padding: 0.4rem 0;
  background: var(--paper);
  border-bottom: 1px solid var(--ink);
}
.kicker { font: 700 0.7rem var(--font-sans); letter-spacing: 0.09em; text-transform: uppercase }
.job-bar > * { flex: none }
.job-bar .kicker { margin-right: 0.4rem }
.job-bar .scrap-name { flex: 1; min-width: 0; overflow: hidden; text-overflow: ellipsis; white-space: pre; font-family: var(--font-serif) }

.masthead { padding: 1.6rem 0 1.3rem; text-align: center }
.masthead h1 { margin: 0; font: 700 clamp(2rem, 5vw, 3.4rem) / 1.05 var(--font-serif); letter-spacing: -0.02em }
.masthead p { max-width: 40rem; margin: 0.6rem auto 0; font: italic 1.2rem / 1.35 var(--font-serif); color: var(--soft-ink) }

.step {
  display: grid;
  grid-template-columns: minmax(0, 1fr) auto;
  gap: 0.9rem 2rem;
  margin-bottom: 2.5rem;
  padding-top: 0.9rem;
  border-top: 3px double var(--ink);
}
.step > * { grid-column: 1 / -1; min-width: 0 }
.step > hgroup { grid-column: 1 }
.step > .sheet-fields { grid-column: 2; display: grid; grid-template-columns: 10rem 8rem; gap: 0.75rem; align-content: start }
.step h2 { font: 700 1.6rem / 1.2 var(--font-serif) }
.step-number { margin-right: 0.25rem; color: var(--jewelry) }
.step > hgroup p { max-width: 50rem; margin-top: 0.2rem; font: 1.05rem / 1.4 var(--font-serif); color: var(--soft-ink) }
.note { font-size: 0.8rem; line-height: 1.45; color: var(--soft-ink) }

/* The scrap box */

.scrap-box { display: grid; gap: 0.75rem; margin-bottom: 1.75rem; padding-top: 0.9rem; border-top: 3px double var(--ink) }
.scrap-box > header { display: flex; flex-wrap: wrap; align-items: end; justify-content: space-between; gap: 0.5rem 2rem }
.scrap-box h2 { flex: auto; margin: 0; font: 700 1.6rem / 1.2 var(--font-serif) }
.totals { display: flex; flex-wrap: wrap; gap: 0.25rem 1.25rem; margin: 0 }
.totals dt { font: 600 0.78rem var(--font-sans); color: var(--ink) }
.totals dd { margin: 0; font: 700 1.15rem var(--font-serif) }
.scraps { display: grid; grid-template-columns: repeat(auto-fill, minmax(11rem, 1fr)); gap: 0.6rem; margin: 0; padding: 0; list-style: none }
.scraps li { display: grid; min-width: 0; margin: 0 }
.scrap {
  display: grid;
  grid-template-columns: auto minmax(0, 1fr);
  grid-template-rows: auto 1fr;
  gap: 0.1rem 0.4rem;
  min-width: 0;
  height: auto;
  padding: 0.55rem 0.6rem;
  border: 1px solid var(--hairline);
  border-radius: var(--radius);
  background: #fffefb;
  font-size: 0.78rem;
  line-height: 1.3;
  text-align: start;
  contain: content;
}
.scrap:hover { border-color: var(--soft-ink) }
.scrap[aria-pressed=true] { border-color: var(--jewelry); box-shadow: inset 0 0 0 2px var(--jewelry) }
.scrap > :is(svg, .scrap-name, .stock) { grid-column: 1 / -1 }
.scrap svg { box-sizing: border-box; width: 100%; height: 3.6rem; margin-bottom: 0.25rem; overflow: hidden }
.scrap .scrap-name { font: 700 1rem / 1.2 var(--font-serif); white-space: pre-wrap; overflow-wrap: anywhere; align-self: start }
.scrap .weight { align-self: start; font-weight: 700 }
.scrap :is(.stock, .state) { color: var(--soft-ink) }
.scrap .state { text-align: end }
.scrap .state.ready { font-weight: 700; color: var(--ready) }
.scrap .state.troubled { font-weight: 700; color: var(--trouble) }
.scrap-box > footer { display: flex; flex-wrap: wrap; align-items: end; gap: 0.4rem 0.5rem }
.scrap-box > footer .field { flex: 1 1 10rem; max-width: 20rem }
dialog.confirm, .toast { overflow-wrap: anywhere }
.backup { --gap: 0; margin-left: auto }
.small-metal { fill: var(--leftover) }
.small-hole { fill: #fffefb }
.small-piece { fill: var(--jewelry) }
.small-piece.troubled { fill: var(--trouble); opacity: 0.75 }

/* Fields */

.fields { display: grid; grid-template-columns: 1fr 1fr; gap: 0.7rem 0.75rem; align-content: start }
.fields > :not(.field) { grid-column: 1 / -1 }
.fields > button { justify-self: start }
.field { display: grid; gap: 0.2rem; min-width: 0; align-content: start }
.field label { font-size: 0.78rem; font-weight: 600 }
.field input, .field select { width: 100%; min-width: 0; font-variant-numeric: tabular-nums }
.unit { font-size: 0.8rem; color: var(--soft-ink) }

/* The pieces */

.letter {
  display: inline-grid;
  flex: none;
  place-items: center;
  width: 1.25rem;
  height: 1.25rem;
  border-radius: 50%;
  background: var(--jewelry);
  color: white;
  font: 700 0.7rem / 1 var(--font-sans);
}
.empty p { max-width: none; margin-bottom: 0.6rem }
.piece-bar { display: flex; align-items: center; gap: 1rem }
.piece-bar [role=tablist] { flex: 1; flex-wrap: wrap; row-gap: 0; min-width: 0 }
.piece-panel { display: grid; grid-template-columns: 16rem 4fr 5fr; gap: 1.25rem; margin: 0; padding: 0 }
.piece-buttons { --gap: 0 }
.destinations { width: min(23rem, 100vw - 1rem) }
.destinations .note { padding: 0.5rem }
.destination { display: grid; grid-template-columns: minmax(0, 1fr) auto; gap: 0 0.75rem; height: auto; padding-block: 0.35rem; white-space: normal }
.destination > :is(b, small) { grid-column: 1; overflow-wrap: anywhere }
.destination small { color: var(--soft-ink) }
.prospect { grid-area: 1 / 2 / 3; font-size: 0.8rem }
.room_found .prospect { font-weight: 700; color: var(--ready) }
.no_room_found .prospect { color: var(--trouble) }

/* Drawings and their annotations */

figure { margin: 0; min-width: 0 }
figure > svg { display: block; width: 100%; overflow: visible; font: 13px var(--font-sans) }
figcaption.kicker { margin-bottom: 0.3rem; color: var(--ink) }
figcaption.note { margin-top: 0.35rem }
.piece-panel figure { padding-left: 1.25rem; border-left: 1px solid var(--hairline) }
svg text { fill: var(--ink) }
svg .title { font-weight: 700 }
svg .detail { fill: var(--soft-ink) }
.hairline { fill: none; stroke: var(--ink); stroke-width: 0.7; vector-effect: non-scaling-stroke }
.blank { fill: var(--jewelry-tint); stroke: var(--jewelry); stroke-width: 1.3; stroke-linejoin: round; vector-effect: non-scaling-stroke }
.face path { stroke-linecap: round; stroke-linejoin: round; vector-effect: non-scaling-stroke }
.face path:first-child { fill: currentColor; stroke: currentColor; stroke-width: 0.6 }
.face .hairline { stroke-width: 1 }
.seam-mark { fill: var(--ink) }
.allowance { fill: var(--jewelry); opacity: 0.4 }

/* The bench */

.workbench { display: grid; grid-template-columns: minmax(0, 1fr) 16.5rem; gap: 1.5rem }
.workbench aside { display: grid; gap: 0.9rem; align-content: start }
.workbench aside .fields { padding-top: 0.7rem; border-top: 1px solid var(--hairline); row-gap: 0.5rem }
.workbench h3, .note { margin: 0 }
.underlay { position: absolute; max-width: none; opacity: 0.75 }
.bench-frame { position: relative; overflow: hidden; border: 1px solid var(--ink); background: #fffefb }
.bench-frame:has(#bench:focus-visible) { outline: 2px solid var(--jewelry) }
#bench { position: relative; outline: none; display: block; width: 100%; font: 13px var(--font-sans); user-select: none; touch-action: none }
#bench .leader text, .length, .crosshair text { paint-order: stroke; stroke: #fffefb; stroke-width: 4; stroke-linejoin: round }
.graph { fill: none; stroke: #e2dccd }
.metal path { stroke: #4b5157; stroke-width: 2.2; vector-effect: non-scaling-stroke }
.margin { fill: none; stroke: var(--dust); stroke-linejoin: round }
.laid .blank { stroke-width: 0.8 }
.laid.chosen .blank { stroke-width: 1.4; fill: #b4d5e2 }
.laid.troubled { opacity: 0.82 }
.laid.troubled .blank { fill: #f6d5cf; stroke: var(--trouble) }
.laid.troubled .margin { stroke: #e0857a }
.tool-bar { flex-wrap: wrap; margin-bottom: 0.5rem }
#bench-hint, .reminder { margin-bottom: 0.5rem }
.reminder { font-weight: 700; color: var(--trouble) }
#bench:not(.tool-arrange) { cursor: crosshair }
#bench:not(.tool-arrange) .laid { opacity: 0.4; pointer-events: none }
/* The bench wouldn't hear the end of a touch on the trail, which is gone once it's finished. */
#bench.tool-outline * { pointer-events: none }
#bench.tool-outline :is(.laid, .metal) { opacity: 0.12 }
.underlay + #bench:not(.tool-arrange) .metal { fill-opacity: 0.25 }
.underlay + #bench:is(.tool-outline, .tool-photo) :is(.laid, .metal) { opacity: 0 }
.trail { fill: #c5cacf66; stroke: var(--ink); stroke-width: 1.5; stroke-linejoin: round }
.tool-sawn_hole .trail { fill: #fffefbaa }
.length, .crosshair { font-size: 11px; text-anchor: middle; pointer-events: none }
.laid, .turner { cursor: grab }
.tag, .tether { pointer-events: none }
.tether { stroke: var(--jewelry); stroke-dasharray: 2 3 }
.handle { fill: white; stroke: var(--jewelry); stroke-width: 1.5 }
.midpoint, .picked { fill: var(--jewelry); stroke: white }
.turner path { fill: none; stroke: var(--jewelry); stroke-width: 1.5; stroke-linecap: round }
.badge-disc { fill: var(--jewelry) }
svg .badge-letter { fill: white; font-size: 11px; font-weight: 700; text-anchor: middle }
.tag.troubled .badge-disc, .tag.troubled .detail { fill: var(--trouble) }
.piece-key { display: flex; flex-wrap: wrap; gap: 0.25rem 1.1rem; margin: 0; padding: 0; list-style: none; font-size: 13px }
.piece-key li { margin: 0.4rem 0 0 }
.piece-key .detail { color: var(--soft-ink) }
.piece-key .troubled .detail { color: var(--trouble) }
.piece-key .troubled .letter { background: var(--trouble) }

/* Its height is fixed, so that the controls below it stay put while a piece is dragged. */
.verdict { min-height: 5.6rem; padding-top: 0.5rem; border-top: 4px solid; color: var(--soft-ink) }
.verdict.ready { color: var(--ready) }
.verdict.troubled { color: var(--trouble) }
.verdict h3 { display: flex; align-items: center; gap: 0.4rem; font: 700 1.4rem var(--font-serif) }
.verdict p { margin: 0.2rem 0 0; color: var(--ink); line-height: 1.35 }

/* The weights */

.weighing { display: grid; grid-template-columns: minmax(0, 3fr) minmax(0, 2fr); gap: 3rem; align-items: start }
.weighing table { --background: var(--paper); --row-background: var(--paper) }
.fate-jewelry { --fate: var(--jewelry) }
.fate-dust { --fate: var(--dust) }
.fate-leftover { --fate: var(--leftover) }
.swatch { display: inline-block; width: 0.8em; height: 0.8em; margin-right: 0.4em; background: var(--fate) }
.waffle rect { fill: var(--fate) }
.waffle circle { r: 2.6px; stroke: white }
.sum { display: flex; flex-wrap: wrap; justify-content: space-between; margin: 0 0 0.5rem; font: 700 clamp(0.95rem, 2.6vw, 1.9rem) var(--font-serif) }
.sum.in-pennyweights { font-size: clamp(0.85rem, 2.2vw, 1.65rem) }
.sum > div { display: grid; flex: auto; grid-template-columns: 1fr auto; white-space: nowrap }
.sum > div:first-child { flex: none }
.sum > div + div::before { content: "+"; grid-area: 2 / 1; text-align: center; font-weight: 400; color: var(--soft-ink) }
.sum > div:nth-child(2)::before { content: "=" }
.sum dt { grid-area: 1 / 2; font: 600 0.78rem var(--font-sans); color: var(--ink) }
.sum dd { grid-area: 2 / 2; margin: 0 }

/* The template. Inside its drawing, a px is one unit of the viewBox, which is a millimeter. */

.printing { display: grid; grid-template-columns: minmax(0, 202mm) minmax(min-content, 1fr); gap: 2.5rem; align-items: start }
.printing aside { display: grid; gap: 1rem; max-width: 26rem }
.printing ol { display: grid; gap: 0.4rem; margin: 0; padding-left: 1.2rem; font: 1rem / 1.35 var(--font-serif) }
.paper { overflow-x: auto; padding: 10mm; background: white; box-shadow: 0 0 0 1px var(--hairline), 0 6px 18px #0000001a }
.template { width: 182mm; color: black; font: 9pt / 1.35 var(--font-sans); --ink: black }
.template h3 { margin: 0; font: 700 12pt / 1.2 var(--font-serif); overflow-wrap: anywhere }
.template p { margin: 0 0 2mm }
.template .stop { font-weight: 700; color: var(--trouble) }
.template svg { display: block; max-width: none; font-size: 2.5px }
.template ul { margin: 3mm 0 0; padding: 0; list-style: none }
.template li { margin: 0 }
.template .blank, .ruler, .brink { fill: none; stroke: black; stroke-width: 0.14; vector-effect: none }
.template .blank { fill: white }
.old-hole { fill: #eee }
.brink { stroke-width: 0.2; stroke-dasharray: 1.2 0.7 }
.saw-lane, .file-lane { fill: none; stroke: #999; stroke-linejoin: round }
.file-lane { stroke: white }

@page { margin: 10mm }

@media print {
  html, body, .light { background: white }
  main > :not(:has(.template)), .step > hgroup, .printing aside, .toasts, dialog[open] { display: none }
  /* A warning could be trimmed off, so nothing that could be sawn from is printed with it. */
  .template:has(.stop) > :not(h3, .stop) { display: none }
  main, .step:has(.template), .printing, .paper { display: block; margin: 0; padding: 0; border: 0; box-shadow: none; overflow: visible }
}

@media screen and (max-width: 62rem) {
  .workbench, .weighing, .printing { grid-template-columns: minmax(0, 1fr); gap: 1rem }
  .workbench aside { grid-template-columns: repeat(auto-fit, minmax(16rem, 1fr)); align-items: start }
  .piece-panel { grid-template-columns: 4fr 5fr }
  .piece-panel .fields { grid-column: 1 / -1; grid-template-columns: repeat(auto-fill, minmax(6.8rem, 1fr)) }
}

@media screen and (max-width: 44rem) {
  main { padding-inline: 1rem }
  .scrap-box > header { display: grid; grid-template-columns: minmax(0, 1fr) auto; align-items: start; column-gap: 0.5rem }
  .scrap-box h2 { grid-column: 1 / -1 }
  .scraps { grid-template-columns: repeat(auto-fill, minmax(9.5rem, 1fr)); gap: 0.4rem }
  .scrap { padding: 0.45rem; font-size: 0.72rem }
  .scrap svg { height: 2.4rem }
  .backup { margin-left: 0 }
  .piece-bar { flex-wrap: wrap; gap: 0.5rem }
  .piece-bar [role=tablist] { flex-basis: 100% }
  .piece-panel figure { padding: 0.6rem 0 0; border-left: 0; border-top: 1px solid var(--hairline) }
  .tool-bar { display: grid; grid-template-columns: 1fr 1fr; grid-auto-flow: row; width: 100% }
  .unrolled > svg { font-size: 16px }
  figure > .waffle { margin-block: 1rem; font-size: 20px }
  .paper { padding: 4mm }
  .template { zoom: 0.47 }
  .step, .piece-panel { grid-template-columns: minmax(0, 1fr) }
  .step > .sheet-fields { grid-column: 1; grid-template-columns: 1fr 1fr }
}
