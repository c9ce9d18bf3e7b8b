@import "stet/look";
@palette { color: #2f8f6b }

:root { --font-heading: "Iowan Old Style", Palatino, Georgia, serif; --font-size: 14px; }
html, body { margin: 0; height: 100%; overflow: hidden; background: #06120f; }

/* draw/palette.stet has the same four colors. */
.jatai { --colony: #ffc933; }
.arapua { --colony: #ff5a4d; }
.tubuna { --colony: #c583ff; }
.mandacaia { --colony: #3fd8ff; }
.name { color: var(--colony); font-weight: 600; }

main { position: fixed; inset: 0; display: grid; grid-template: minmax(0, 1fr) / minmax(0, 1fr) 20rem; color: #e3ede5; }
small { color: #92aa9f; }

/* The window on the canopy */
.window { position: relative; overflow: hidden; container-type: size; }
canvas { position: absolute; inset: 0; width: 100%; height: 100%; touch-action: none; cursor: crosshair; outline: none; }
canvas:focus-visible:not(.quiet) { outline: 3px solid #fff3d1; outline-offset: -3px; }
.caption {
  position: absolute; top: 0.75rem; left: 50%; translate: -50%; width: max-content; max-width: 90%;
  margin: 0; padding: 0.3rem 0.9rem; border-radius: 1rem; background: #06120fc0; pointer-events: none;
}

.toolbar {
  position: absolute; bottom: 0.9rem; left: 50%; translate: -50%; display: flex; gap: 0.15rem;
  padding: 0.3rem; border: 1px solid #1b352c; border-radius: 2rem; background: #06120fe0;
}
.toolbar button { border-radius: 2rem; color: #e3ede5; }
.toolbar [aria-pressed="true"] { background: #fff3d1; color: #06120f; }

/* In a narrow or a low canopy the toolbar is all icons, and it and the hint keep clear of the nests.
   The sizes are in ems because a touch screen has larger words and buttons. */
@container (max-width: 27.5em) or (max-height: 25em) {
  .caption { top: 0.4rem; max-width: 97%; padding-inline: 0.7rem; font-size: 0.8125rem; }
  .toolbar { bottom: 0.25rem; gap: 0; padding: 0.15rem; }
  .follow { aspect-ratio: 1; padding: 0; }
  .follow span { display: none; }
}

/* The field notes and the guide */
dialog { border-color: #1b352c; background: #0b1d18; --card: #0b1d18; --row-background: #0b1d18; }
dialog h2 { outline: none; font-weight: 500; font-style: italic; color: #fff3d1; }
.field-notes { width: min(52rem, 92vw); }
.guide { width: min(42rem, 92vw); }
.guide dl.shortcuts { display: block; columns: 2 14rem; column-gap: 2rem; }
.guide dl.shortcuts > div { break-inside: avoid; }
.legend { display: grid; gap: 0.6rem; margin: 0.8rem 0 1.2rem; padding: 0; list-style: none; }
.legend li { display: grid; grid-template-columns: 2rem 1fr; gap: 0.7rem; align-items: center; margin: 0; }
.legend i { justify-self: center; }
.bead { width: 9px; height: 9px; border-radius: 50%; background: var(--colony); box-shadow: 0 0 8px var(--colony); }
.bead.stolen { outline: 1.5px solid #ffc933; outline-offset: 3px; }
.track { width: 100%; border-top: 4px dotted var(--colony); }
.ring { width: 22px; height: 22px; border: 2px solid var(--colony); border-left-color: transparent; border-radius: 50%; rotate: 45deg; }
.doorstep { width: 26px; height: 26px; border: 1px dashed var(--colony); border-radius: 50%; opacity: 0.7; }
.robber { width: 14px; height: 9px; border: 1.5px solid var(--colony); border-radius: 50%; background: #000; box-shadow: -8px 0 4px -2px var(--colony); }

/* The notebook */
aside {
  display: flex; flex-direction: column; gap: 1.1rem; padding: 1.2rem 1.3rem; overflow-y: auto;
  background: linear-gradient(#0b1d18, #06120f); border-left: 1px solid #1b352c;
  font-variant-numeric: tabular-nums;
}
aside h1 { margin: 0; font-size: 1.45rem; font-weight: 500; line-height: 1.15; color: #fff3d1; }
aside header p { margin: 0.35rem 0 0; color: #a9bfb4; }
aside section { padding-top: 0.9rem; border-top: 1px solid #1b352c; }
aside h2 { margin: 0 0 0.6rem; font-size: 1.02rem; font-weight: 500; font-style: italic; color: #fff3d1; }
.line { display: flex; justify-content: space-between; align-items: baseline; }

.colonies { display: grid; gap: 0.6rem; margin: 0; padding: 0; list-style: none; }
.colonies li { margin: 0; }
.beads { display: flex; justify-content: space-between; margin: 0.2rem 0 0.1rem; }
.beads i { width: 7px; height: 7px; border-radius: 50%; background: #29453b; scale: 0.5; transition: all 0.6s; }
.beads .lit { background: var(--colony); box-shadow: 0 0 5px var(--colony); scale: 1; }
.beads .ordered { outline: 1px solid #fff3d1; outline-offset: 1px; scale: 1; }
.order { align-items: center; gap: 0.5rem; margin: 0.35rem 0 0.1rem; }
.order label { display: flex; align-items: center; gap: 0.4rem; min-width: 0; margin: 0; }
.order select { width: auto; min-width: 0; padding-left: 0.5rem; background-color: #0b1d18; color: inherit; }
.order > small { display: grid; line-height: 1.15; text-align: right; white-space: nowrap; }
.gain { font-weight: 600; color: #e3ede5; }

.chart { display: grid; grid-template-columns: auto minmax(0, 1fr); column-gap: 0.4rem; margin-top: 1.1rem; }
.chart .line { grid-column: 2; }

/* Its labels have no height, so that each is centered on its own level. */
.scale { display: grid; align-content: space-between; line-height: 0; text-align: right; }
.history line { stroke: #ffffff1c; vector-effect: non-scaling-stroke; }
.history { display: block; width: 100%; height: 4.5rem; border-radius: 4px; background: #ffffff08; }
.history polyline { fill: none; stroke: var(--colony); stroke-width: 1.5; stroke-linejoin: round; vector-effect: non-scaling-stroke; }

.raids { min-height: 4.5em; margin: 0; padding: 0; list-style: none; }
.raids li { margin: 0; }
.chain { min-height: 4.5em; margin: 0; }

.nectar { display: flex; justify-content: space-between; margin: 0 0 0.3rem; }
.nectar dt { font-size: 0.8rem; font-weight: 400; color: #92aa9f; }
.nectar dd { margin: 0; font-size: 1.1rem; }

@media (max-width: 700px) {
  main { grid-template: minmax(0, 1fr) 30% / minmax(0, 1fr); }
  aside { border-left: 0; border-top: 1px solid #1b352c; }
}
