@import "stet/look";

@palette { color: #f0b54a; gray: cool }

:root {
  --font-heading: "Iowan Old Style", "Palatino Linotype", Palatino, Georgia, "Liberation Serif", serif;
  --night: #0c1224;
  --gold: #f6c964;
  --silver: #cfe6ff;
}

body { background: var(--night) }

main {
  --accent: #232b4d;
  --border: #2f3960;

  display: grid;
  grid-template: auto minmax(0, 1fr) auto / minmax(0, 1fr);
  gap: 0.6rem;
  height: 100dvh;
  padding: 0.6rem 1rem;
  background: radial-gradient(ellipse at 50% 30%, #1f2647, var(--night) 75%);
}

/* The picture is as large as will fit between the bars. */
.stage {
  container-type: size;
  display: grid;
  place-items: center;
}

.frame {
  position: relative;
  width: min(100cqw, 100cqh * 1200 / 760);
}

canvas {
  display: block;
  width: 100%;
  border-radius: 6px;
  cursor: crosshair;
  touch-action: none;
  box-shadow: 0 0 0 3px #8a6636, 0 12px 50px #000a;
}

/* The bars are about as wide as the picture. */
.top-bar, .bottom-bar {
  position: relative;
  display: flex;
  align-items: center;
  gap: 0.5rem 1.25rem;
  justify-self: center;
  width: min(100%, max(56rem, (100dvh - 8.5rem) * 1200 / 760));
}

h1 {
  margin: 0;
  color: var(--gold);
  font-size: 1.45rem;
  font-weight: 500;
  letter-spacing: 0;
  white-space: nowrap;
}

.tally {
  display: flex;
  gap: 1rem;
  margin: 0 0 0 auto;
  padding: 0;
  font-variant-numeric: tabular-nums;
  white-space: nowrap;
}

.tally li { display: flex; align-items: center; gap: 0.3rem; margin: 0 }
.suns { color: var(--gold) }
.moons { color: var(--silver) }

.lesson {
  flex: 1;
  margin: 0;
  font: 1.1rem / 1.3 var(--font-heading);
}

.sliders { display: grid; gap: 0.15rem; font-size: 0.85rem }

.sliders > div {
  display: grid;
  grid-template-columns: 2.8rem minmax(5rem, 1fr) 2.6rem;
  align-items: center;
  gap: 0.4rem;
  color: var(--muted-foreground);
}

.sliders input { height: 1.4rem; min-height: 0; margin: 0 }
.reading { color: var(--foreground); font-variant-numeric: tabular-nums; text-align: end }
button:not(.primary, .ghost, .plain, .danger) { background: #2a3358 }
button:not(.primary, .ghost, .plain, .danger):hover { background: #36416e }
.main-button { min-width: 7.5rem; min-height: 2.75rem }

/* The notice at the foot of the page is pale, with dark words, so its buttons can't be dark. */
#notices button { background: none }

.place { flex: 0 1 auto; min-width: 0; font: 1.1rem var(--font-heading) }
.place span { overflow: hidden; text-overflow: ellipsis }
.tools { display: flex; align-items: center; font-size: 1.1rem }
.back { margin-inline-end: 0.25rem; padding-inline: 0.5rem; font-size: 0.8rem }


dialog { border-color: #8a6636; background: #141b36 }
dialog h2 { color: var(--gold); font: 1.7rem var(--font-heading); letter-spacing: 0 }
dialog::backdrop { background: #0c122488 }

.stars { display: inline-flex; gap: 0.15em; color: #56607f }
.stars .earned { color: var(--gold) }
.stars .earned svg { fill: currentColor }

.verdict { width: 24rem; text-align: center; overflow-wrap: anywhere }
.verdict .stars { font-size: 2.4rem }
.verdict .earned { animation: appear 0.45s backwards }
.verdict .earned:nth-child(2) { animation-delay: 0.15s }
.verdict .earned:nth-child(3) { animation-delay: 0.3s }
.verdict .stack { align-items: center }
.verdict .stack > button { align-self: center }

@keyframes appear { from { scale: 0; rotate: -90deg } }

.chooser { width: 56rem }
dialog .row h2 + * { margin-inline-start: auto }

.courtyards {
  display: grid;
  grid-template-columns: repeat(auto-fill, minmax(min(11rem, 40%), 1fr));
  gap: 0.75rem;
}

.courtyards .plain {
  display: grid;
  gap: 0.2rem;
  align-content: start;
  justify-items: start;
  padding: 0.5rem;
  border: 1px solid var(--border);
  border-radius: 8px;
  font: 1rem var(--font-heading);
  text-align: start;
}

.courtyards .plain:hover, .courtyards [aria-current="true"] { border-color: var(--gold) }
dialog h3 { margin: 0; font: 1.25rem var(--font-heading) }
.own { margin: 0; padding: 0; list-style: none }
.own li { position: relative; display: grid; margin: 0 }
.own .plain span { min-height: 2rem; padding: 0.3rem 2.25rem 0 0 }
.own .delete { position: absolute; right: 0.2rem; bottom: 0.2rem }
.own .plain span, dialog.confirm { overflow-wrap: anywhere }
.wish { justify-content: center }
.plan { width: 100%; margin-bottom: 0.2rem; border-radius: 4px }

.help { width: 48rem }
.help .tale { font: italic 1.15rem var(--font-heading) }
.help .columns { --column-width: 17rem; --gap: 1rem 2.5rem }
.help ul { display: grid; gap: 0.6rem; margin: 0; padding-inline-start: 1.1rem; list-style: disc }

/* A toast keeps clear of the main button. */
.toasts { --toasts-inset: 4rem 1rem auto auto }

.turn-tip { display: none }

/* A phone that's upright stacks the bars' parts, and keeps them close to the picture. */
@media (max-width: 56rem) and (orientation: portrait) {
  main {
    grid-template-rows: auto minmax(0, calc((100vw - 1rem) * 760 / 1200)) auto;
    align-content: center;
    gap: 1rem;
    padding: 0.5rem;
  }

  .top-bar { display: grid; grid-template-columns: minmax(0, 1fr) auto; gap: 0.25rem }
  .top-bar h1 { grid-column: 1 / -1; font-size: 1.9rem; text-align: center }
  .place { justify-self: start; max-width: 100%; padding-inline: 0.5rem }
  .tally { grid-area: 3 / 1 / 4 / 3; justify-content: center; margin: 0 }

  .bottom-bar { flex-direction: column; align-items: stretch; gap: 0.75rem; padding-inline: 0.5rem }
  .lesson { flex: none; min-height: 3lh; text-align: center }
  .sliders input { height: 2.25rem }
  .turn-tip { display: block; margin: 0; text-align: center }
}

@media (max-width: 62rem) and (orientation: landscape), (max-height: 32rem) {
  h1 { position: absolute; clip-path: inset(50%) }
}

/* A phone on its side has no height to spare, so the bars go beside the picture. */
@media (max-height: 32rem) and (orientation: landscape) {
  main { grid-template: auto minmax(0, 1fr) / minmax(0, 1fr) 14.5rem; gap: 0.25rem 0.75rem; padding: 0.5rem }
  .stage { grid-area: 1 / 1 / 3 / 2 }
  .top-bar, .bottom-bar { flex-direction: column; align-items: stretch; gap: 0.25rem; width: 100% }
  .tally { justify-content: space-around; gap: 0.4rem; margin: 0; font-size: 0.85rem }
  .tools { flex-wrap: wrap; justify-content: space-around }
  .back { flex-basis: 100%; margin: 0 }
  .lesson { min-height: 0; overflow: auto; font-size: 0.95rem }
}

/* The workshop's bench is beside the picture, or under it on a screen that's upright. */
main.building { grid-template: auto minmax(0, 1fr) / minmax(0, 1fr) 21rem; column-gap: 1rem }
.building .top-bar { grid-column: 1 / -1; width: 100% }
.building .tools { margin-inline-start: auto }
.building canvas { cursor: default }

.bench {
  display: grid;
  grid-template-columns: minmax(0, 1fr);
  gap: 0.75rem;
  align-content: safe center;
  padding: 0.25rem;
  overflow-y: auto;
}

/* It keeps its height, so that a message never moves a button from under a press. */
.notice { min-height: 2lh; margin: 0; font: 1rem / 1.25 var(--font-heading) }

/* A refusal stays in sight where the bench has to scroll. */
.refusal { position: sticky; top: -0.25rem; z-index: 1; color: #ffb4a8; background: var(--night) }

.supply { display: flex; gap: 0.3rem }
.actions { display: grid; grid-template-columns: repeat(3, minmax(0, 1fr)); gap: 0.3rem }
.shown-link { grid-column: 1 / -1; width: 100% }
.supply button, .actions button { flex: auto; gap: 0.15rem; padding-inline: 0.2rem; font-size: 0.875rem }

.selection { display: flex; gap: 0.3rem }
.selection select { flex: 1; min-width: 0; margin: 0 }

/* There's always room for a ramp's four numbers, so that selecting a piece moves nothing. */
.numbers { display: grid; grid-template: repeat(2, 4.1rem) / repeat(2, minmax(0, 1fr)); column-gap: 0.75rem }
.measure { display: grid; grid-template-columns: auto minmax(0, 1fr) auto; gap: 0.1rem 0.2rem; align-content: start }
.measure span { grid-column: 1 / -1; font-size: 0.85rem; line-height: 1.2 }
.measure input { padding-inline: 0; text-align: center; appearance: textfield }
.measure input::-webkit-inner-spin-button { display: none }

.settings { display: grid; grid-template-columns: minmax(0, 1fr) auto; gap: 0.75rem }
.bench label, .pebbles { display: grid; gap: 0.15rem; margin: 0; font-size: 0.85rem; font-weight: 400 }
.bench input { min-width: 0; font-size: 1rem }
.pebbles button { flex: 1 }
.pebbles button[aria-pressed="true"]:not(.plain) { color: var(--night); background: var(--gold) }

@media (orientation: portrait) {
  main.building {
    grid-template: auto minmax(0, min(45dvh, (100vw - 1rem) * 760 / 1200)) minmax(0, 1fr) / minmax(0, 1fr);
    gap: 0.5rem;
  }

  .building h1 { position: absolute; clip-path: inset(50%) }
  .bench { gap: 0.5rem; align-content: start; justify-self: center; width: min(100%, 32rem) }
}

@media (max-height: 32rem) and (orientation: landscape) {
  .building .top-bar { grid-column: 2; flex-direction: row }
  .bench { gap: 0.5rem }
}
