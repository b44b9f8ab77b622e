/* The delay keeps a quick answer from making the screen flicker. */
.stale { opacity: 0.5; transition: opacity 0s 0.2s }

/* This keeps its space, so that no button moves when its text comes. */
[role=status] { min-width: 5rem }
