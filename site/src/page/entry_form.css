.verdict { display: grid; gap: 0.4rem; align-content: center; min-height: 3rem; padding: 0.6rem 0.8rem; border-radius: var(--radius); background: var(--muted); border: 1px solid var(--border) }
.verdict p { margin: 0 }
