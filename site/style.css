@import "stet/look";

@palette { color: #14524a; gray: warm }

:root {
  --font-heading: "Iowan Old Style", "Palatino Linotype", Palatino, Georgia, "Liberation Serif", serif;
  --radius: 8px;
  --desk: light-dark(#f5f1e8, #141615);
  --cover: #12403a;
  --on-cover: #f6f1e3;
  --gold: #f2c56b;

  /* Each heading has one color wherever it appears. */
  --interstate: light-dark(#4f5fc4, #94a1f2);
  --central: light-dark(#d47f16, #f0ab4f);
  --state: light-dark(#1f8a70, #52c2a3);
  --cash: light-dark(#b8324b, #f0798e);
}

[data-tone="interstate"] { --tone: var(--interstate) }
[data-tone="central"] { --tone: var(--central) }
[data-tone="state"] { --tone: var(--state) }
[data-tone="cash"] { --tone: var(--cash) }
[data-tone="carried"] { --tone: var(--input) }

html, body { background: var(--desk) }
main { max-width: 74rem; margin: 0 auto; padding: 1.5rem 1.25rem 4rem }
h1, h2 { font-family: var(--font-heading); letter-spacing: 0 }

.top-bar {
  display: flex;
  align-items: center;
  gap: 0.5rem;
  min-height: 3.25rem;
  padding: 0 max(1.25rem, 50% - 35.75rem);
  background: var(--cover);
  color: var(--on-cover);
}

.top-bar .brand {
  display: flex;
  align-items: center;
  gap: 0.5rem;
  margin-right: auto;
  color: inherit;
  font-weight: 600;
}

.top-bar .brand svg { color: var(--gold) }
.on-cover { border: 0; background: #ffffff1a; color: var(--on-cover) }
.on-cover:hover { background: #ffffff30 }
.on-cover:disabled { opacity: 0.45 }
.on-cover svg { color: inherit }

.return-title {
  display: flex;
  flex-wrap: wrap;
  align-items: center;
  justify-content: space-between;
  gap: 0.75rem 1.5rem;
  margin-bottom: 1rem;
}

.return-title h1 { font-size: 1.9rem; overflow-wrap: anywhere }

.tab-bar {
  display: flex;
  flex-wrap: wrap;
  align-items: center;
  gap: 0 1rem;
  border-bottom: 1px solid var(--input);
}

.tab-bar [role="tablist"] { flex: 1 1 auto; min-width: 0; border: 0; box-shadow: none }
.running-total { margin: 0; color: var(--muted-foreground) }

.running-total b {
  color: var(--foreground);
  font-size: 1.15rem;
  font-variant-numeric: tabular-nums;
}

/* A sheet of paper on the desk. */
.sheets { display: grid; grid-template-columns: minmax(0, 1fr); gap: 1rem; padding-top: 1rem }

.sheet {
  min-width: 0;
  padding: 1.25rem;
  border: 1px solid var(--border);
  border-radius: 12px;
  background: var(--card);
}

.sheet h2 { font-size: 1.25rem }
.sheet tr:not(:hover) { --row-background: var(--card) }
.sheet-title { display: flex; flex-wrap: wrap; align-items: center; gap: 0.5rem }
.sheet-title hgroup { flex: 1 1 20rem }

.badge:is([data-outcome="counted"], [data-outcome="claimed"]) {
  background: var(--success-soft);
  color: var(--success);
}

.badge[data-outcome="held"] { background: var(--warning-soft); color: var(--warning) }
.badge[data-outcome="refused"] { background: var(--destructive-soft); color: var(--destructive) }

.badge:is([data-outcome="duplicate"], [data-outcome="unentered"]) {
  background: var(--tint-1);
  color: var(--ink-1);
}

.figures { font-variant-numeric: tabular-nums }
.figures tr.sum { --row-background: var(--selected); font-weight: 700 }

.form-dialog { width: 44rem; max-width: calc(100vw - 1.5rem) }
.form-dialog form { gap: 0.75rem; max-width: none }
.form-dialog footer .apart { margin-inline-end: auto }

.fields {
  display: grid;
  grid-template-columns: repeat(auto-fit, minmax(9rem, 1fr));
  align-items: start;
  gap: 0.75rem;
}

.fields .supplier { display: grid; gap: 0.3125rem }
.fields:empty { display: none }
.fields :is(input, select) { width: 100% }
.tax-hint { margin: -0.35rem 0 0; font-size: 0.85rem }

.month-picker select { width: auto }
.notice { margin-bottom: 0.75rem }

/* What a form would do to the return, if it were saved. */
.verdict {
  display: grid;
  gap: 0.4rem;
  align-content: center;
  min-height: 3rem;
  padding: 0.6rem 0.8rem;
  border-radius: var(--radius);
  background: var(--muted);
  border: 1px solid var(--border);
}

.verdict p { margin: 0 }

/* The worksheet's tables line up with each other from the right. */
@media screen and (min-width: 60rem) {
  .figures :is(th, td):not(:first-child) { width: 9.5rem }
}

/* On a tablet, an entry's value and rate make way for its outcome. */
@media screen and (min-width: 40.01rem) and (max-width: 60rem) {
  .entries :is(th, td):is(:nth-last-child(5), :nth-last-child(6)) { display: none }
}

@media screen and (max-width: 40rem) {
  main { padding: 1rem 0.75rem 3rem }
  .top-bar { padding: 0 0.75rem }
  .top-bar .brand { line-height: 1.15 }
  .return-title h1 { font-size: 1.45rem }
  .tab-bar { row-gap: 0.6rem; justify-content: end; border: 0 }

  .tab-bar [role="tablist"] { flex-wrap: wrap; flex-basis: 100%; gap: 0 }

  .tab-bar [role="tab"] {
    flex: 1 1 auto;
    justify-content: center;
    padding-inline: 0.4rem;
    border-bottom: 1px solid var(--border);
  }

  .sheet { padding: 1rem }
  .fields:first-child { grid-template-columns: minmax(0, 1fr) }

  /* A row is a card here, and has no need of the headings that are empty. */
  .sheet td:has(> .nil) { display: none }
  .figures tr { padding-inline: 0.5rem }
}

@media print {
  html, body { background: none }
  main { padding: 0 0.75rem }
  .top-bar, .tab-bar, .month-picker, .notice:not(.printed), .sheet-title button { display: none }
  .sheet { padding: 0; border: 0 }
  .figures :is(th, td) { height: auto; padding-block: 0.25rem }
  .figures :is(th, td):not(:first-child) { width: 6.5rem }
}
