.graded-from small { display: block; color: var(--muted-foreground) }
.list small { white-space: normal }
