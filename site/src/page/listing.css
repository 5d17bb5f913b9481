small { display: block; font-weight: 400; line-height: 1.3 }
small:not(.warning) { color: var(--muted-foreground) }
