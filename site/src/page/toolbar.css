/* In a narrow window the buttons give way, since the switches' words can't. */
.tools {
  display: grid;
  grid-template-columns: max-content repeat(4, minmax(1.5rem, max-content));
  align-items: center;
  column-gap: 0.1rem;
  min-width: 0;
}

.tools label { display: flex; align-items: center; gap: 0.45rem; margin-right: 0.5rem; color: inherit; }
.tools button { min-width: 0; max-width: 100%; color: inherit; }
.tools button[aria-pressed="true"] { background: #ffb347; color: #221400; }

.switches { display: grid; gap: 0.2rem; white-space: nowrap; }

/* The note's line is kept for it, so that it covers nothing and moves nothing. */
.stowage-note {
  contain: inline-size;
  height: 1.2em;
  margin: 0.15rem 0 0;
  color: #ffd9a0;
  font-size: 0.7rem;
  line-height: 1.2;
  text-align: right;
  white-space: nowrap;
}

.help { width: min(40rem, 100vw - 2rem); font-size: 0.92rem; text-shadow: none; }
.help h2 { outline: none; }
.help ul { display: grid; gap: 0.35rem; padding-left: 1.2rem; }
.help :global(dl.shortcuts) { font-size: 0.82rem; }
