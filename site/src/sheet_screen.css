.sheet {
  display: grid;
  grid-template-columns: repeat(auto-fill, minmax(min(19rem, 100%), 1fr));
  gap: 0.75rem;
  padding: 0;
  list-style: none;
}

.progress {
  position: sticky;
  top: var(--top-bar);
  z-index: 1;
  display: flex;
  flex-wrap: wrap;
  align-items: center;
  justify-content: space-between;
  gap: 0.5rem;
  padding-block: 0.5rem;
  background: var(--background);
}

progress { width: 100% }
.tools { justify-content: space-between }
.tools label:has(select) { display: flex; align-items: center; gap: 0.5rem; max-width: 100% }
.tools select { min-width: 0; text-overflow: ellipsis }
.progress p { margin: 0 }

/* Unlike `disabled` or `inert`, this leaves the keys and the focus alone. */
.unready > :global(li) { pointer-events: none; opacity: 0.5 }

@media (forced-colors: active) {
  progress { border: 1px solid }
  progress::-webkit-progress-value { background: Highlight }
  progress::-moz-progress-bar { background: Highlight }
}
