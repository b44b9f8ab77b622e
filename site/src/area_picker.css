.area-picker { display: flex; flex-wrap: wrap; align-items: center; gap: 0.5rem 0.75rem }
.field { flex: 1 1 12rem; min-width: 0; max-width: 32rem }
.field, .showing { overflow-wrap: anywhere }
.showing { margin: 0; color: var(--muted-foreground) }
