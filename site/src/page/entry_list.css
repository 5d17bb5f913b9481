small { display: block; font-weight: 400; line-height: 1.3 }
small:not(.warning) { color: var(--muted-foreground) }
.row-link { font-weight: 600; text-align: start }
