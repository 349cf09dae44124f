@import "stet/look";
@palette { color: #f2a541; gray: cool }

html, body { margin: 0; height: 100%; overflow: hidden; background: #050b16; }

.harbor {
  position: fixed;
  inset: 0;
  display: grid;
  grid-template: "header" auto "picture" minmax(150px, 1fr) "footer" auto / minmax(0, 1fr);
  overflow: hidden auto; /* The picture keeps room for the ship, so a tiny window has to scroll. */
  color: #eef3fa;
  font-variant-numeric: tabular-nums;
}

canvas { position: fixed; inset: 0; z-index: -1; width: 100%; height: 100%; }
.harbor > .alert { position: absolute; top: 45%; left: 50%; translate: -50% 0; pointer-events: none; }

/* The stage is as large as will fit. In a small window it keeps a usable size, and scrolls. */
.picture { grid-area: picture; container-type: size; }
.scroller { height: 100%; display: grid; overflow: auto; container-type: size; scrollbar-width: thin; }

#stage {
  position: relative;
  width: max(min(100cqw, 100cqh * 264 / 135), 880px);
  aspect-ratio: 264 / 135;
  margin: auto;
  container-type: inline-size;
}

/* The margin lets the pumps' line wrap without hiding a deep ship's tanks. */
#ship { scroll-margin-bottom: 1.25rem; }

.ore-hematite { --ore: #f2543f; }
.ore-limonite { --ore: #f3c24a; }
.ore-malachite { --ore: #3cc48e; }
.ore-azurite { --ore: #5f8df5; }

.harbor > header {
  grid-area: header;
  display: flex;
  flex-wrap: wrap;
  align-items: center;
  gap: 0.5rem 1.4rem;
  padding: 0.6rem 1rem 0.1rem;
  background: linear-gradient(#070b1ca0, #070b1c00);
  text-shadow: 0 1px 3px #0008;
}

/* What has scrolled out of the scroller takes no press, so it mustn't show through the text. */
@container (height < 450px) {
  .scroller { box-shadow: 0 0 0 100vmax #070b1c; }
}

.harbor > :is(header, footer) { position: relative; z-index: 1; } /* They're over that shadow. */

@media (max-height: 560px) and (min-width: 480px) {
  .harbor > header { gap: 0.1rem 0.7rem; padding: 0.3rem 0.7rem 0.2rem; }
}

/* The list is larger than its toasts, and may lie over a control. */
.toasts { --toasts-inset: auto 1rem 4rem auto; pointer-events: none; }
.toast { pointer-events: auto; }

/* A ring's tooltip covers the ring below it, so a press has to go through. */
.floating-panel { pointer-events: none; }
