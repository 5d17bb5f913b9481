.summary { display: grid; grid-template-columns: 21rem minmax(0, 1fr); gap: 1rem }

.cash-due {
  display: flex;
  flex-direction: column;
  padding: 1.5rem;
  border-radius: 12px;
  background: var(--cover);
  color: var(--on-cover);
}

.cash-due > * { margin: 0 }
.cash-due h2 { font-size: 1.25rem; color: inherit }

.cash-due .amount {
  font-size: 2.5rem;
  font-weight: 700;
  line-height: 1.25;
  color: var(--gold);
  overflow-wrap: anywhere;
}

.cash-due .when { opacity: 0.85 }
.cash-due dl { display: block; margin-top: 1.25rem; font-variant-numeric: tabular-nums }

.cash-due dl div {
  display: flex;
  align-items: baseline;
  justify-content: space-between;
  gap: 1rem;
  padding: 0.45rem 0;
  border-top: 1px solid #ffffff26;
}

.cash-due :is(dt, dd) { margin: 0; color: inherit }
.cash-due footer { display: grid; gap: 0.6rem; margin-top: auto; padding-top: 1rem }
.cash-due footer p { margin: 0 }
.cash-due button { border: 0; background: var(--gold); color: #20302c; font-weight: 600 }
.cash-due button:hover { filter: brightness(1.07) }

.part h2 { display: flex; align-items: center; gap: 0.6rem; margin-bottom: 0.75rem }

.ordinal {
  display: grid;
  place-items: center;
  width: 1.6rem;
  height: 1.6rem;
  border-radius: 50%;
  background: var(--selected);
  color: var(--primary-text);
  font: 700 0.85rem var(--font-sans);
}

.footnote { font-size: 0.85rem }

@media screen and (max-width: 56rem) {
  .summary { grid-template-columns: minmax(0, 1fr) }
}

@media screen {
  .printed-questions { display: none }
}

@media print {
  .summary { grid-template-columns: 14rem minmax(0, 1fr) }
  .cash-due { padding: 0 1rem 0 0; background: none; color: inherit }
  .cash-due .amount { font-size: 1.75rem; color: inherit }
  .cash-due button { display: none }
  .part, .printed-questions li { break-inside: avoid }
}
