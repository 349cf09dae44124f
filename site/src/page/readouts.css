hgroup { flex: 1 1 14.5rem; min-width: 0; white-space: nowrap; }
h1 { margin: 0; font: italic 600 1.35rem/1.15 Georgia, "Times New Roman", serif; }
hgroup p { margin: 0; color: inherit; font-size: 0.85rem; line-height: 1.3; }
hgroup .best, hgroup .tally { font-size: 0.72rem; opacity: 0.75; }

.gauges { display: flex; gap: 0.4rem 1.4rem; flex-wrap: wrap; margin: 0; line-height: 1.25; }
.gauges dt { color: inherit; font-size: 0.68rem; letter-spacing: 0.08em; text-transform: uppercase; opacity: 0.75; }
.gauges dd { margin: 0; font-weight: 600; white-space: nowrap; }
.gauges .parts { font-size: 0.72rem; font-weight: 400; opacity: 0.8; }
.gauge { width: 8.6rem; }
.gauge.over { color: #ff9a8c; }
.weight { width: 16rem; }

.gauges .scale {
  position: relative;
  height: 5px;
  margin-top: 5px;
  border-radius: 3px;
  background: linear-gradient(90deg, #f43 10%, #fa4 10% 28%, #bd5 37%, #5cd 45% 55%, #bd5 63%, #fa4 72% 90%, #f43 90%);
}

.scale span {
  position: absolute;
  top: -3px;
  width: 4px;
  height: 11px;
  margin-left: -2px;
  border-radius: 2px;
  background: white;
  box-shadow: 0 0 0 1.5px #0009;
}

.zone { position: absolute; inset-block: -4px; border: 1.5px solid #8dffc0; border-radius: 3px; background: #8dffc033; }
.level { color: #8dffc0; }

footer {
  grid-area: footer;
  display: grid;
  grid-template-columns: repeat(3, minmax(0, 1fr));
  gap: 0.25rem 0.4rem;
  padding: 0.2rem 1rem 0.5rem;
}

/* Its room is kept while there's no hint, so that the ship doesn't move from under a press. */
.hint-line { grid-column: 1 / -1; min-height: 1rem; font-size: 0.82rem; line-height: 1rem; }
.hint { margin: 0; color: #d5ecf5; text-align: center; }
.narrow { display: none; }

.line {
  margin: 0;
  padding: 0.1rem 0.7rem;
  overflow: hidden;
  border-left: 3px solid var(--ore);
  border-radius: 4px;
  background: #121a2a;
  font-size: 0.82rem;
  white-space: nowrap;
  text-overflow: ellipsis;
}

.line b { margin-right: 0.3em; color: var(--ore); }

/* It has a row to itself, so that it seldom wraps and moves the stage. */
.pumps { --ore: #58c4e0; grid-column: 1 / -1; white-space: normal; }
