/* Sizes are in cqw, so that they grow with the stage. One unit of the world is about 0.38cqw. */
.spot {
  position: absolute;
  display: grid;
  font-size: max(10px, 0.85cqw);
  line-height: 1.2;
  pointer-events: none; /* Spots may overlap, so only their buttons take a press. */
}

.spot p { margin: 0; align-self: center; }

.spot button {
  display: flex;
  align-items: center;
  justify-content: center;
  min-width: 0;
  min-height: 0;
  padding: 0;
  background: none;
  color: white;
  font: inherit;
  font-weight: 700;
  cursor: pointer;
  pointer-events: auto;
}

.spot :global(svg) { width: 1.1em; height: 1.1em; }

.spot .pile { justify-self: center; padding: 0.15em 0.7em; border-radius: 1em; background: #0a0e2099; white-space: nowrap; }
.pile.done { color: #b4bdd0; }

.ring::before {
  content: "";
  box-sizing: border-box;
  width: 1.25cqw;
  height: 1.25cqw;
  border: max(2px, 0.14cqw) solid var(--ore);
  border-radius: 50%;
  opacity: 0.85;
  transition: scale 0.15s, opacity 0.15s;
}

.ring.marked::before { opacity: 1; outline: 2px dotted white; outline-offset: 1px; box-shadow: 0 0 0.8cqw 0.2cqw var(--ore); }
.ring:hover::before { scale: 1.3; opacity: 1; }

.ring[aria-pressed="true"]::before {
  scale: 1.25;
  opacity: 1;
  border-color: white;
  background: var(--ore);
  box-shadow: 0 0 0.7cqw 0.1cqw var(--ore);
}

.spot .lever { gap: 0.3em; border-radius: 1em; background: #161a2b; box-shadow: inset 0 0 0 1px #fff4; }
.spot .lever:hover { background: #323a5a; }
.spot .lever.stopped { background: #ffb347; color: #221400; }

.letter { color: #0c1020; font-weight: 800; text-align: center; }

.spot .hold { align-items: start; justify-content: space-between; padding: 0.3em 0.4em 0.3em 0.8em; color: #fff9; }
.spot .hold, .spot .tank { border-radius: 0.3cqw; }
.spot .hold:hover, .spot .tank:hover { background: #fff1; box-shadow: inset 0 0 0 2px #fffb; }
.pending { padding: 0 0.45em; border-radius: 1em; background: white; color: #111; }

.lack {
  position: absolute;
  right: 0.4em;
  color: white;
  font-weight: 400;
  line-height: 1.1;
  text-align: right;
  text-shadow: 0 0 2px black, 0 0 3px black;
  white-space: nowrap;
}

.lack b { display: block; color: color-mix(in srgb, var(--ore) 70%, white); }
.lack + .pending { position: absolute; top: 2.7em; right: 0.4em; }

/* Why a press was dropped is said over the hatch, clear of the heap. */
.dropped { position: absolute; inset: auto 0 calc(100% + 0.2em); }
.dropped p { padding: 0.2em 0.1em; border-radius: 0.4em; background: #fff3dc; color: #221400; text-align: center; }

.held { display: flex; align-items: center; gap: 0.2em; padding: 0 0.45em; border-radius: 1em; background: #ffb347; color: #221400; }

.legend { color: #9db6c8; font-size: max(9px, 0.76cqw); }
.legend.end { text-align: right; }
.legend.limit { color: #f0857a; }
