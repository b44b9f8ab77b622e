.table-picture {
  display: grid;
  grid-auto-flow: column;
  grid-template-rows: 1fr auto 1fr;
  grid-auto-columns: minmax(0, var(--seat));
  gap: 3px 4px;
  justify-content: center;
  min-width: 0;
  padding-inline: 4px;
}

.top {
  grid-row: 2;
  grid-column-start: 1;
  height: calc(var(--seat) * 0.8);
  margin-inline: -4px;
  border-radius: calc(var(--seat) * 0.2);
  background: var(--wood);
}

.seat {
  display: grid;
  place-items: center;
  width: var(--seat);
  max-width: 100%;
  aspect-ratio: 1;
  border-radius: 32%;
}

.seat :global(svg) { width: 68%; height: 68% }
.holds-nothing { border: 1.5px solid var(--input); background: var(--card) }
.holds-person { background: var(--person); color: var(--card) }
.holds-belongings { background: var(--belongings); color: #3d2600 }

.out-of-use { color: var(--muted-foreground); print-color-adjust: exact }

.out-of-use .top {
  background: repeating-linear-gradient(135deg, var(--input) 0 2px, transparent 2px 6px);
}

@media (forced-colors: active) {
  .top, .seat { forced-color-adjust: none; color: CanvasText }
  .top { background: CanvasText }
  .holds-nothing, .holds-belongings { border: 1.5px solid CanvasText; background: Canvas }
  .holds-person { background: CanvasText; color: Canvas }

  .out-of-use .top {
    background: repeating-linear-gradient(135deg, CanvasText 0 2px, transparent 2px 6px);
  }
}
