.call {
  display: flex;
  flex-wrap: wrap;
  align-items: center;
  justify-content: space-between;
  gap: 1rem;
  border-color: transparent;
  background: var(--selected);
}

.call :is(button, .button) { min-height: 2.75rem; padding-inline: 1.25rem }
