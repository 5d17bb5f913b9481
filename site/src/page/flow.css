.flow-chart { display: flex; flex-direction: column; gap: 0.75rem }
.empty { margin: auto }
.picture { display: grid; grid-template-columns: 8.5rem minmax(0, 1fr) 8.5rem; margin: auto 0 }
svg { width: 100%; height: 100%; min-height: 0; overflow: visible }
path { fill: var(--tone); opacity: 0.35; transition: opacity 0.15s }
path:hover { opacity: 0.7 }

ul { position: relative; margin: 0; padding: 0; list-style: none }

li {
  position: absolute;
  inset-inline: 0;
  display: flex;
  flex-direction: column;
  justify-content: center;
  min-height: 1px;
  margin: 0;
  padding: 0 0.6rem;
  font-size: 0.85rem;
  line-height: 1.25;
  white-space: nowrap;
  color: var(--muted-foreground);
}

li b { color: var(--foreground); font-size: 0.95rem; font-variant-numeric: tabular-nums }
.sources li { align-items: end; border-right: 8px solid var(--tone) }
.uses li { border-left: 8px solid var(--tone) }
.reason { margin: 0; color: var(--muted-foreground) }

@media (max-width: 40rem) {
  .picture { grid-template-columns: 6.75rem minmax(0, 1fr) 6.75rem }
  li { padding: 0 0.35rem; font-size: 0.75rem }
  li b { font-size: 0.8rem }
}
