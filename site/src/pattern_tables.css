.week :global(:is(th, td):not(:first-child)) { padding: 2px; text-align: center }

.heat {
  display: block;
  padding: 0.45rem 0.5rem;
  border-radius: 4px;
  background: color-mix(in oklab, var(--shut-out) var(--share), var(--muted));
  print-color-adjust: exact;
}

.share { display: inline-flex; align-items: center; gap: 0.5rem }

.share span {
  width: clamp(2rem, 7vw, 6rem);
  height: 0.5rem;
  border-radius: 1rem;
  background: linear-gradient(to right, currentColor var(--share), var(--accent) 0);
}

@media (forced-colors: active) {
  .share span {
    forced-color-adjust: none;
    border: 1px solid CanvasText;
    background: linear-gradient(to right, CanvasText var(--share), Canvas 0);
  }
}
