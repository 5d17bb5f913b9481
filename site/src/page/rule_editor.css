.panels {
  display: grid;
  grid-template-columns: repeat(auto-fit, minmax(min(19rem, 100%), 1fr));
  gap: 1rem;
}

.panels > section { align-content: start; justify-content: start }
fieldset { display: grid; gap: 0.45rem; margin: 0; padding: 0; border: 0 }
.permission { padding-left: 0.9rem; border-left: 4px solid var(--tone); border-radius: 0 }
legend { float: left; padding: 0; font-weight: 600 }
.step { display: flex; flex: 1; align-items: center; gap: 0.5rem }

.step .badge {
  background: color-mix(in srgb, var(--tone) 22%, transparent);
  color: var(--foreground);
}

.step b { margin-left: auto; font-variant-numeric: tabular-nums }
.rates { display: grid; gap: 0.35rem }
