figure { display: grid; gap: 1rem; margin-inline: 0; container-type: inline-size }

.series-empty { background: light-dark(#c3c8cb, #5d666d) }
.series-twos { background: light-dark(#7cc7b0, #2f7d6c) }
.series-threes { background: light-dark(#2f8f86, #4db8b0) }
.series-fours { background: light-dark(#173f5c, #b5e3f2) }

.gain, .gained {
  background: repeating-linear-gradient(135deg, var(--belongings) 0 4px, transparent 4px 6px);
}

.swatch { width: 0.9rem; height: 0.9rem; border-radius: 3px }
.swatch.dashed { width: 1.2rem; height: 0; border-top: 1px dashed var(--input); border-radius: 0 }
.bar, .swatch { print-color-adjust: exact }

.chart { --behind: var(--background); display: flex; margin: 0; padding: 0; list-style: none }
.chart > li { position: relative; display: flex; margin: 0; border-radius: var(--radius) }

.chart > .chosen {
  --behind: var(--muted);
  background: var(--behind);
  box-shadow: inset 0 0 0 1px var(--border);
  print-color-adjust: exact;
}

.plot { position: relative; display: flex; gap: 2px }
.caption { display: grid; gap: 0.25rem; font-size: 0.85rem }
.bar { position: relative }
.bar b { position: absolute; font-size: 0.72rem; font-weight: 600; line-height: 1 }

/* The half line breaks off where it would run through a figure. */
.bar b { background: var(--behind); box-shadow: 0 0 0 2px var(--behind) }

.zero b { color: var(--destructive); font-weight: 800 }
.half, .gain { position: absolute; border-radius: inherit }

@media (prefers-reduced-motion: no-preference) {
  .bar { transition: width 0.3s, height 0.3s }
}

/* With room for it, the hours run across. */
@container (width >= 52rem) {
  .chart { overflow-x: auto }

  .chart > li {
    flex: 1 0 4.2rem;
    flex-direction: column;
    max-width: 12rem;
    padding: 1.75rem 0 0.5rem;
  }

  .plot {
    align-items: end;
    justify-content: center;
    height: 14rem;
    padding-inline: 0.25rem;
    border-bottom: 1px solid var(--input);
  }

  .caption { justify-items: center; padding-top: 0.5rem; text-align: center }
  .bar { flex: 0 1 1.5rem; height: var(--share); border-radius: 3px 3px 0 0 }
  .bar.series-empty { flex-basis: 2.2rem }

  /* A figure takes up width, so a crowded chart scrolls before its figures can run together. */
  .bar b {
    position: relative;
    bottom: calc(1em + 3px);
    display: block;
    min-width: 0.8rem;
    text-align: center;
  }

  .gain { inset: 0 0 auto; height: var(--share) }
  .half { inset: auto 0 var(--share); border-top: 1px dashed var(--input) }
}

/* On a phone, they run down. */
@container (width < 52rem) {
  .chart { flex-direction: column }
  .chart > li { flex-direction: row-reverse; padding-inline: 0.5rem 2rem }

  .plot {
    flex: 1;
    flex-direction: column;
    justify-content: center;
    padding-block: 0.6rem;
    border-left: 1px solid var(--input);
  }

  .caption {
    place-content: center start;
    justify-items: start;
    width: 5.75rem;
    padding-block: 0.4rem;
  }

  .bar { width: var(--share); height: 0.75rem; border-radius: 0 3px 3px 0 }
  .bar b { left: calc(100% + 4px) }
  .gain { inset: 0 0 0 auto; width: var(--share) }
  .half { inset: 0 auto 0 var(--share); border-left: 1px dashed var(--input) }
}

/* Forced colors leave two to draw with, so each series has a pattern. */
@media (forced-colors: active) {
  .bar, .swatch:not(.dashed) { forced-color-adjust: none; box-shadow: inset 0 0 0 1px CanvasText }
  .bar b { forced-color-adjust: auto }
  .series-empty { background: Canvas }
  .series-twos { background: radial-gradient(CanvasText 1.2px, Canvas 1.4px) center / 4px 4px }

  .series-threes {
    background: repeating-linear-gradient(45deg, CanvasText 0 2.5px, Canvas 2.5px 4px);
  }

  .series-fours { background: CanvasText }

  /* The series shows between these stripes, whose edges keep them apart from it. */
  .gain, .gained {
    background: repeating-linear-gradient(
      135deg, transparent 0 8px, Canvas 8px 9px, Highlight 9px 11px, Canvas 11px 12px
    );
    box-shadow: inset 0 0 0 1px CanvasText;
  }

  .chart > .chosen { outline: 2px solid Highlight; outline-offset: -2px }
}
