@import "stet/look";
@palette { color: #f2a541; gray: cool }

html, body { margin: 0; height: 100%; overflow: hidden; background: #050b16; }

.harbor {
  position: fixed;
  inset: 0;
  display: grid;
  grid-template: "header" auto "berth" minmax(0, 1fr) "footer" auto / minmax(0, 1fr);
  color: #eef3fa;
  font-variant-numeric: tabular-nums;
}

canvas { position: absolute; inset: 0; z-index: -1; width: 100%; height: 100%; }
.harbor > .alert { position: absolute; top: 45%; left: 50%; translate: -50% 0; pointer-events: none; }

/* The stage is as large as will fit. In a small window it keeps a usable size, and scrolls. */
.berth { grid-area: berth; display: grid; overflow: auto; container-type: size; scrollbar-width: thin; }

#stage {
  position: relative;
  width: max(min(100cqw, 100cqh * 264 / 135), 880px);
  aspect-ratio: 264 / 135;
  margin: auto;
  container-type: inline-size;
}

.ore-hematite { --ore: #f2543f; }
.ore-limonite { --ore: #f3c24a; }
.ore-malachite { --ore: #3cc48e; }
.ore-azurite { --ore: #5f8df5; }

.harbor > header {
  grid-area: header;
  display: flex;
  flex-wrap: wrap;
  align-items: center;
  gap: 0.5rem 1.4rem;
  padding: 0.6rem 1rem 0.1rem;
  background: linear-gradient(#070b1ca0, #070b1c00);
  text-shadow: 0 1px 3px #0008;
}

/* In a short window the pier scrolls up behind the header. */
@media (max-height: 560px) {
  .harbor > header { background: #070b1ce6; }
}

/* The list is larger than its toasts, and may lie over a control. */
.toasts { --toasts-inset: auto 1rem 4rem auto; pointer-events: none; }
.toast { pointer-events: auto; }

/* A ring's tooltip covers the ring below it, so a press has to go through. */
.floating-panel { pointer-events: none; }
