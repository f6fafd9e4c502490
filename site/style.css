@import "stet/look";

@palette { color: #2448b8 }

/* What's typed is in ink, what's forced is in blue, and what's still open is in ochre. */
:root {
  --serif: "STIX Two Text", Cambria, "Times New Roman", "Liberation Serif", serif;
  --desk: light-dark(#f1ede3, #14161c);
  --paper: light-dark(#fffdf8, #1d2029);
  --rule: light-dark(#e5dfd0, #313644);
  --ink: light-dark(#1f2330, #ebe9e2);
  --pencil: light-dark(#6f6b61, #9b9ead);
  --forced: light-dark(#2448b8, #9ab4ff);
  --forced-wash: light-dark(#e6ecff, #26325a);
  --open: light-dark(#96600a, #e5b35a);
  --lit: light-dark(#fbf3d8, #2c2d30);
  --wrong: light-dark(#b92525, #ff9a92);
  --wrong-wash: light-dark(#fde8e5, #4a2426);
}

html, body { background: var(--desk); color: var(--ink) }
.app { max-width: 92rem; margin: auto; padding: 0 1.25rem 1.25rem }
.masthead { display: flex; flex-wrap: wrap; gap: .5rem 1rem; align-items: center; justify-content: space-between; padding: .8rem 0 }
.masthead h1 { margin: 0; font: 600 1.5rem var(--serif) }
.masthead em { color: var(--forced); font-weight: 400 }
.app > .alert { margin: 0 0 .8rem }
main { display: grid; grid-template-columns: minmax(0, 1fr) 24rem; gap: 1.25rem; align-items: start }
.paper { padding: 1rem 1.25rem; background: var(--paper); border: 1px solid var(--rule); border-radius: .75rem }
.math { font-family: var(--serif); font-size: 1.15em; white-space: nowrap }

@media (max-width: 62rem) {
  main { grid-template-columns: minmax(0, 1fr) }
  .app { padding-inline: .5rem }
  .paper { padding: .75rem }
}

/* The stack of pages */
.pages { display: flex; gap: .5rem; padding: 2px; overflow-x: auto; border: 0; box-shadow: none }
.pages [role=tab] { flex: none; gap: .5rem; height: auto; margin: 0; padding: .4rem .7rem; border: 1px solid var(--rule); border-radius: .5rem; box-shadow: none; font-size: 1.05rem }
.pages [role=tab][aria-selected=true] { border-color: var(--forced); background: var(--forced-wash); color: var(--forced) }
/* A click is lost if the very part that was pressed goes, as these may when it ends an entry. */
.pages [role=tab] * { pointer-events: none }
.page-name { display: grid; justify-items: center; line-height: 1.2 }
/* The mark takes no width, so the tabs stay where they are as it comes and goes. */
.final-mark { display: flex; justify-content: center; width: 0; color: var(--forced); font-size: .8rem; line-height: 1 }
.pages .miniature { width: 4rem; height: 2.75rem }
.miniature circle { fill: var(--ink) }
.miniature circle.undecided { fill: var(--open) }
.miniature path { stroke-width: 1.2; vector-effect: non-scaling-stroke }
.miniature path.positive { stroke: var(--forced); stroke-width: 2 }
.miniature path.undecided { stroke: var(--open); opacity: .6 }

/* The board */
.board-scroller { margin-top: 1rem; overflow-x: auto }
.board { position: relative; margin: auto }
.board svg { display: block; width: 100%; height: auto }
.board text { fill: var(--pencil); font: 17px var(--serif); text-anchor: middle; dominant-baseline: middle }
.board .factor-label { fill: var(--forced); font-size: 20px }
.board .letter { font-style: italic }
.board .cell, .board .rank { position: absolute; display: flex; translate: -50% -50% }
.square { fill: transparent; stroke: var(--rule); transition: fill .15s }
.square.factor { fill: var(--forced-wash); fill-opacity: .35 }
.square.lit { fill-opacity: 1; fill: var(--lit) }
.open-edge rect { fill: var(--desk); opacity: .6 }
.open-edge path { stroke: var(--pencil); stroke-width: 1.5; stroke-dasharray: 3 6 }
.axis { fill: none; stroke: var(--pencil); stroke-width: 1.5 }
.arrow { fill: none; stroke: var(--pencil); stroke-width: 1.4; stroke-linecap: round; stroke-linejoin: round }
.arrow.positive { stroke: var(--forced); stroke-width: 2.6 }
.arrow.undecided { stroke: var(--open) }
.arrow.undecided .shaft { stroke-dasharray: 6 5 }
.arrow.zero { opacity: .5 }
.arrow.zero .shaft { stroke-dasharray: 1 5 }

/* Fields */
.slot { position: relative; display: flex; width: fit-content; margin: auto }
.field { width: 3rem; min-width: 0; height: 2.1rem; min-height: 0; padding: 0; border: 1px dashed var(--open); border-radius: .45rem; box-shadow: none; background: var(--paper); color: var(--open); font: 1.05rem var(--serif); text-align: center; text-overflow: ellipsis }
.field::placeholder { color: inherit; opacity: 1 }
.field:focus::placeholder { opacity: .55 }
.field.forced { border: 1px solid transparent; background: var(--forced-wash); color: var(--forced); font-size: 1.3rem; font-style: italic }
.field.typed { border: 1px solid var(--pencil); background: var(--paper); color: var(--ink); font-style: normal; font-weight: 600 }
.field.narrowed { position: relative; display: grid; place-content: center; border: 1px solid var(--pencil); white-space: nowrap }
.field.narrowed::after { content: ""; position: absolute; top: -3px; left: -3px; border: 3.5px solid var(--ink); border-radius: 50% }
.slot .narrowed { position: absolute; min-width: 100%; pointer-events: none; print-color-adjust: exact }
.field:focus + .narrowed { display: none }
.cell .field.zero { border-color: transparent; background: transparent; font-size: .95rem; font-weight: 400 }
.cell .field.zero.typed { color: var(--pencil) }
.cell .field.zero:hover { border-color: var(--pencil) }
.rank .field { width: 2.1rem; height: 1.3rem; border-radius: 1rem; font-size: .9rem }
.rank .field.forced.positive:not(.typed) { background: var(--forced); color: var(--paper) }
.app .field.long { font-size: .8rem }
.app .field.selected { outline: 2px solid var(--forced); outline-offset: 2px }
.app .paper input.field.culprit { border: 2px solid var(--wrong); background: var(--wrong-wash); color: var(--wrong) }

/* The diagonals */
.totals { margin-top: .25rem; overflow-x: auto }
.totals table { width: auto; margin: auto }
.totals :is(th, td) { padding: .3rem .15rem; border: 0; background: none; text-align: center; vertical-align: middle }
.totals th { color: var(--pencil); font-size: .8rem; font-weight: 400 }
.totals th[scope=row] { padding-right: .6rem; text-align: right; white-space: nowrap }
.totals td { font: 1.1rem var(--serif) }
.totals .field { width: 2.6rem }
.totals .euler { width: 5rem; padding-left: .6rem; line-height: 1.1; white-space: normal }

.legend { display: flex; flex-wrap: wrap; justify-content: center; gap: .4rem 1.2rem; margin: .75rem 0 0; padding: .75rem 0 0; border-top: 1px solid var(--rule); color: var(--pencil); font-size: .8rem }
.legend li { display: flex; gap: .4rem; align-items: center; margin: 0 }
.legend li .field { width: 2rem; height: 1.4rem; font-size: .9rem; line-height: 1.3rem }
.swatch { width: 1.25rem; height: 1rem; border-left: 1px dashed var(--pencil); background: var(--desk) }
.stroke { width: 1.75rem; border-top: 2px dotted var(--pencil) }
.stroke.positive { border-top: 3px solid var(--forced) }
.stroke.undecided { border-top: 2px dashed var(--open) }

/* Findings */
.findings { display: grid; grid-template-columns: minmax(0, 1fr); gap: 1rem; border-radius: .75rem }
.findings .paper { position: relative }
.findings h2 { margin: 0 0 .5rem; font: 600 1.3rem var(--serif) }
.findings h3 { margin: 1rem 0 .4rem; color: var(--pencil); font-size: .8rem; font-weight: 400 }
.findings p { margin: .4rem 0; color: var(--pencil); font-size: .85rem }
.findings .caveat { color: var(--open) }
.findings .degeneration { margin: 0 0 .6rem; color: var(--open); font: 1.05rem/1.5 var(--serif) }
.degeneration button { color: var(--forced); font: inherit }
.why h2 { color: var(--forced) }
.contradiction { border-color: var(--wrong) }
.contradiction h2 { color: var(--wrong) }
.chips { position: relative; display: flex; flex-wrap: wrap; gap: .35rem; max-height: 10rem; padding: 2px; overflow-y: auto }
.chip { gap: 0; height: auto; min-height: 0; padding: .25rem .55rem; border: 1px solid var(--rule); border-radius: .45rem; box-shadow: none; background: none; color: var(--ink); font-size: .9rem; font-weight: 400 }
.chip:hover { border-color: var(--forced) }
.acting .chip { background: var(--forced-wash); color: var(--forced) }
.culprit-chip { display: flex; align-items: center; border-radius: .45rem; background: var(--wrong-wash) }
.culprit-chip .chip { border-color: transparent; color: var(--wrong) }
.scripts { display: inline-flex; flex-direction: column-reverse; margin-left: .12em; text-align: left; vertical-align: middle }
.scripts > * { position: static; font-size: .68em; line-height: 1 }
.steps { margin: .9rem 0 0; padding: 0; list-style: none; counter-reset: step }
.steps li { position: relative; margin: 0 0 0 .7rem; padding: 0 0 .7rem 1.25rem; border-left: 2px solid var(--rule); counter-increment: step }
.steps li:last-child { padding-bottom: 0; border-color: transparent }
.steps li::before { content: counter(step); position: absolute; left: -.75rem; width: 1.4rem; border-radius: 1rem; background: var(--ink); color: var(--paper); font-size: .75rem; line-height: 1.4rem; text-align: center }
.steps .reason { margin-top: 0 }
.steps .conclusion { color: var(--ink); font-size: .95rem }
.steps .conclusion.danger { color: var(--wrong); font-weight: 600 }
.equation { display: flex; flex-wrap: wrap; gap: .2rem .3rem; align-items: baseline; font-size: .95rem }
.equation small { color: var(--pencil); font-size: .7rem }
.term { display: inline-grid; justify-items: center; padding: .1rem .25rem; border-radius: .35rem }
.term.sought { background: var(--forced-wash); color: var(--forced) }

/* Controls */
.toolbar, .sheet-bar, .stepper { display: flex; flex-wrap: wrap; gap: .25rem; align-items: center }
.toolbar { outline: 0 }
.sheet-bar { gap: .4rem .75rem; margin-bottom: .6rem }
.sheet-bar .title { flex: 1 1 16rem; width: auto; padding-inline: .3rem; border-color: transparent; box-shadow: none; background: none; font: 1.35rem var(--serif) }
.sheet-bar .title:hover { border-color: var(--rule) }
.stepper { color: var(--pencil); font-size: .85rem }
.switches { display: flex; flex: 1 0 100%; flex-wrap: wrap; gap: .25rem 1.25rem; padding-inline: .3rem }
.switches label { margin: 0; font-size: .85rem; font-weight: 400 }
.listed-sheet { display: grid; padding-block: .2rem; text-align: left; white-space: normal }
