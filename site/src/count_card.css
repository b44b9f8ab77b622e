li { display: flex; flex-direction: column; gap: 0.75rem; padding: 1rem; overflow-wrap: anywhere }
li[hidden] { display: none }
li.settled { border-color: transparent; background: var(--muted); box-shadow: none }
h2, p { margin: 0 }
h2 { font-size: 1.125rem }
form { display: flex; flex: 1; flex-direction: column; gap: 0.75rem }
form > * { width: 100% }

.heading { display: flex; align-items: center; justify-content: space-between; gap: 1rem }
.heading > div { flex: 1 0 5rem }

.numbers {
  display: grid;
  grid-template-columns: repeat(var(--columns), minmax(0, 1fr));
  gap: 0.25rem;
  margin-top: 0.25rem;
}

.numbers button { min-width: 0; min-height: 2.6rem; padding: 0 }

[aria-pressed=true] {
  background: var(--selected);
  color: var(--primary-text);
  font-weight: 700;
  box-shadow: inset 0 0 0 2px var(--primary);
}

.buttons { display: flex; flex-wrap: wrap; gap: 0.5rem; margin-top: auto }
.buttons button { flex: 1; min-height: 2.6rem }

.saved { display: flex; align-items: center; gap: 0.6rem }
.saved > div { flex: 1 }

.clash {
  display: grid;
  gap: 0.4rem;
  padding: 0.75rem;
  border-radius: var(--radius);
  background: var(--warning-soft);
}

@media (forced-colors: active) {
  [aria-pressed=true] { background: Highlight; color: HighlightText; box-shadow: none }
}
