.controls {
  display: flex;
  flex-wrap: wrap;
  align-items: center;
  gap: 0.75rem 2rem;
  padding: 0.75rem 1rem;
  border-radius: var(--radius);
  background: var(--muted);
}

@media (width >= 56rem) {
  .controls { position: sticky; top: var(--top-bar); z-index: 3 }
  .family { margin-inline-start: auto }
}
