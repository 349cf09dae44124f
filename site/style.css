@import "stet/look";
@palette { color: #f2a541; gray: cool }

html, body { margin: 0; height: 100%; overflow: hidden; background: #050b16; }

.harbor {
  position: fixed;
  inset: 0;
  display: grid;
  grid-template: "header" auto "picture" minmax(150px, 1fr) "footer" auto / minmax(0, 1fr);
  overflow: hidden auto; /* The picture keeps room for the ship, so a tiny window has to scroll. */
  color: #eef3fa;
  font-variant-numeric: tabular-nums;
}

canvas { position: fixed; inset: 0; z-index: -1; width: 100%; height: 100%; }
.harbor > .alert { position: absolute; top: 45%; left: 50%; translate: -50% 0; pointer-events: none; }

/* The stage is as large as will fit. */
.picture { grid-area: picture; container-type: size; }
.scroller { height: 100%; display: grid; overflow: auto; container-type: size; scrollbar-width: thin; }

#stage {
  position: relative;
  width: min(100cqw, 100cqh * 264 / 135);
  aspect-ratio: 264 / 135;
  margin: auto;
  container-type: inline-size;
}

.ore-hematite { --ore: #f2543f; }
.ore-limonite { --ore: #f3c24a; }
.ore-malachite { --ore: #3cc48e; }
.ore-azurite { --ore: #5f8df5; }

.harbor > header {
  grid-area: header;
  display: flex;
  flex-wrap: wrap;
  align-items: center;
  gap: 0.5rem 1.4rem;
  padding: 0.6rem 1rem 0.1rem;
  background: linear-gradient(#070b1ca0, #070b1c00);
  text-shadow: 0 1px 3px #0008;
}

/* The list is larger than its toasts, and may lie over a control. */
.toasts { --toasts-inset: auto 1rem 4rem auto; pointer-events: none; }
.toast { pointer-events: auto; }

/* A ring's tooltip covers the ring below it, so a press has to go through. */
.floating-panel { pointer-events: none; }

/* ## Small windows
   Every rule that goes by the window's size is here. The views' own sheets come after this one, so
   a rule for what's in a view starts with .harbor, in order to outrank them. */

/* The stage keeps a usable size, and scrolls. */
#stage { min-width: 880px; }

/* The page scrolls to the ship. The margin lets the pumps' line wrap without hiding her tanks. */
#ship { scroll-margin-bottom: 1.25rem; }

/* The stage is then 880px * 135 / 264 = 450px high, so with less room it scrolls up and down. What
   has scrolled out takes no press, so a shadow stops it from showing through the text. */
@container (height < 450px) {
  .scroller { box-shadow: 0 0 0 100vmax #070b1c; }
}

.harbor > :is(header, footer) { position: relative; z-index: 1; } /* They're over that shadow. */

/* Here the tools have a row of their own, with room to spare. */
@media (480px < width < 1180px) {
  .harbor .switches { display: flex; }
}

@media (max-width: 1100px) {
  .harbor :is(.line, .hint-line) { font-size: 0.76rem; }
}

@media (640px < width <= 860px) {
  .harbor .line:not(.pumps) b { display: block; }
}

@media (max-width: 700px) {
  .harbor .narrow { display: inline; }
}

@media (max-width: 640px) {
  .harbor > footer { grid-template-columns: minmax(0, 1fr); }
}

@media (max-width: 560px) {
  .harbor .hint-line { min-height: 2rem; }
}

@media (max-width: 400px) {
  .harbor .gauges { column-gap: 0.7rem; }
}

/* A phone on its side has no height to spare. So the figures and the tools are smaller, and the
   heading, the gauges and the tools share one row where they can. */
@media (max-height: 560px) and (min-width: 480px) {
  .harbor > header { gap: 0.1rem 0.7rem; padding: 0.3rem 0.7rem 0.2rem; }
  .harbor h1 { font-size: 1rem; }
  .harbor .vessel { font-size: 0.8rem; }
  .harbor .gauges { width: 15rem; gap: 0.2rem 0.6rem; font-size: 0.8rem; line-height: 1.15; }
  .harbor .gauges .scale { margin-top: 3px; }
  .harbor .gauge { width: 7.2rem; }
  .harbor .weight { display: flex; flex-wrap: wrap; align-items: baseline; column-gap: 0.4rem; }
  .harbor .weight .parts { width: 100%; }
  .harbor .tools { grid-template-columns: max-content repeat(4, 2.25rem); }
  .harbor .tools label { font-size: 0.85rem; }
  .harbor > footer { gap: 0.15rem 0.4rem; padding: 0.2rem 0.7rem; }

  @media (min-width: 800px) {
    .harbor .switches { display: grid; }
  }
}
