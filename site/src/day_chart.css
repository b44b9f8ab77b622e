button.plain { padding: 0; min-height: 0; background: none; font-weight: 600 }

/* An hour's button covers its whole column. */
button.plain::after { content: ""; position: absolute; inset: 0; border-radius: var(--radius) }
button.plain:hover::after { box-shadow: inset 0 0 0 1px var(--input) }

@media (forced-colors: active) {
  button.plain { padding-inline: 0.25rem }
  button.plain[aria-pressed=true] { background: Highlight; color: HighlightText }
}
