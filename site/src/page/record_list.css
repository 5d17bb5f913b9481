small { display: block; font-weight: 400; line-height: 1.3; color: var(--muted-foreground) }
b { font-weight: 600 }
