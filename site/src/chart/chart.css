/* The bands share a first column, which widens for the longest title and figure. */
.chart {
  --label-width: minmax(11.5rem, max-content);
  --bar-height: 1.6rem;
  --bar-top: 0.85rem;
  --edge: 0.75rem;
  position: relative;
  display: grid;
  grid-template-columns: var(--label-width) minmax(0, 1fr);
  padding-top: 1.4rem;
  print-color-adjust: exact;
}

.grid { position: absolute; grid-column: 2; inset: 0 var(--edge) 0 0; }

.grid span {
  position: absolute;
  inset-block: 0;
  padding-left: 0.3rem;
  border-left: 1px solid var(--hairline);
  color: var(--muted-foreground);
  font-size: 0.72rem;
}

.labels-before span + span { padding: 0 0.3rem 0 0; border-right: 1px solid var(--hairline); border-left: 0; translate: calc(1px - 100%); }

.band {
  --behind: var(--background);
  position: relative;
  display: grid;
  grid-column: 1 / -1;
  grid-template-columns: subgrid;
  align-items: stretch;
  gap: 0;
  width: 100%;
  padding: 0 var(--edge) 0 0;
  border-radius: 0;
  text-align: left;
  white-space: normal;
}

.band:hover .title { text-decoration: underline; }
.band[aria-pressed="true"] { --behind: var(--wash); background: var(--wash); box-shadow: inset 3px 0 var(--tone); }

.label {
  display: flex;
  justify-content: space-between;
  align-items: baseline;
  gap: 0.5rem;
  padding: var(--bar-top) 0.8rem 0 0.6rem;
  line-height: var(--bar-height);
  white-space: nowrap;
}

.title { font-size: 0.88rem; font-weight: 600; }
.figure { color: var(--tone); font-size: 1.02rem; font-weight: 700; font-variant-numeric: tabular-nums; }
.vacant .title, .vacant .figure { color: var(--muted-foreground); font-weight: 400; }

.track { position: relative; display: flex; align-items: center; min-height: calc(var(--bar-height) + 2 * var(--bar-top)); }

.thread { position: absolute; margin-left: -0.5px; border-left: 1px solid var(--muted-foreground); }
.arriving { top: 0; height: var(--bar-top); }
.leaving { top: var(--bar-top); bottom: 0; }

.bar {
  position: absolute;
  top: var(--bar-top);
  left: var(--low);
  display: flex;
  width: calc(var(--high) - var(--low));
  height: var(--bar-height);
  background: var(--fill);
}

/* A step's arrowhead shows its direction without relying on color. */
.falling { flex-direction: row-reverse; }
.falling::after, .rising::after { content: ""; position: absolute; top: calc(50% - 5px); border: 5px solid transparent; }
.falling::after { right: 100%; border-right-color: var(--tone); }
.rising::after { left: 100%; border-left-color: var(--tone); }

.piece { --thinnest: 2px; position: relative; flex-basis: 0; }
.crowded .piece { --thinnest: 6px; }

/* A browser paints even a sliver as a whole pixel, so a block that's too thin gets no gap at all. */
.piece + .piece::before {
  content: "";
  position: absolute;
  inset-block: 0;
  width: clamp(0px, (100% - var(--thinnest)) * 100, 1px);
  background: var(--background);
}

.falling .piece::before { right: 0; }
.waiting { background: var(--waiting); }
.spotlit { z-index: 1; background: var(--spotlight); }

.note {
  position: relative;
  padding: 0.1rem 0.25rem;
  background: var(--behind);
  color: var(--muted-foreground);
  font: 0.92rem/1.22 var(--font-heading);
  white-space: pre-line;
}

.note b { display: block; color: var(--foreground); font-weight: 700; }
.vacant .note b { color: inherit; font-style: italic; font-weight: 400; }
.note-before .note { margin: 0 calc(100% - var(--low) + 0.7rem) 0 auto; text-align: right; }
.note-after .note { margin: 0.3rem 0 0.3rem calc(var(--high) + 0.6rem); }
.note-below .note { margin: calc(var(--bar-top) + var(--bar-height) + 0.15rem) 0.5rem 0.1rem 1px; }

@media (prefers-reduced-motion: no-preference) {
  .bar, .thread { transition: left 0.45s, width 0.45s; }
  .note { transition: margin 0.45s; }
  .piece { transition: background-color 0.3s; }
}

@media screen and (max-width: 40rem) {
  .chart { --label-width: 0.6rem; --bar-top: 2rem; --bar-height: 1.3rem; }
  .label { position: absolute; z-index: 1; padding-top: 0.55rem; }
  .track { grid-column: 2; }

  .track .note {
    margin: calc(var(--bar-top) + var(--bar-height) + 0.3rem) 0.5rem 0.5rem -0.25rem;
    background: none;
    text-align: left;
  }

  .thread { opacity: 0.4; }
}

@media print {
  .spotlit { background: var(--waiting); }
}
