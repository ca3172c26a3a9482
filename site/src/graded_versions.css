.graded-from small { display: block; color: var(--muted-foreground) }
