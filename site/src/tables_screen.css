.listed { --seat: 0.75rem; display: flex; flex: 1; align-items: center; gap: 0.75rem; min-width: 0 }
.words { display: grid; flex: 1 0 5rem; overflow-wrap: anywhere }
