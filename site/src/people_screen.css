/* On a tablet, the form would push each row's menu out of sight. */
@media (width < 75rem) { .with-aside { grid-template-columns: minmax(0, 1fr) } }
