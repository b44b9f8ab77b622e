.plan {
  display: grid;
  grid-template-columns: repeat(auto-fill, minmax(min(8rem, 30%), 1fr));
  gap: 0.5rem;
  padding: 0;
  list-style: none;
}

li {
  display: grid;
  grid-template-columns: minmax(0, 1fr);
  align-content: start;
  gap: 0.2rem;
  margin: 0;
  padding: 0.9rem 0.5rem 0.6rem;
  border-radius: var(--radius);
  background: var(--muted);
  font-size: 0.85rem;
  text-align: center;
  overflow-wrap: anywhere;
}

h3 { overflow-wrap: anywhere }
.long { grid-column: span 2 }
.has-room { background: var(--success-soft); box-shadow: inset 0 0 0 1.5px var(--success-mark) }
