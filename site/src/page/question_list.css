.questions { margin: 0; padding: 0; list-style: none; counter-reset: question; outline: 0 }

.questions > li {
  display: grid;
  grid-template-columns: auto minmax(0, 1fr) auto;
  gap: 0.5rem 0.9rem;
  margin: 0;
  padding: 1rem 0;
  border-top: 1px solid var(--border);
}

.questions > li::before {
  counter-increment: question;
  content: counter(question);
  display: grid;
  place-items: center;
  width: 1.6rem;
  height: 1.6rem;
  border-radius: 50%;
  background: var(--selected);
  color: var(--primary-text);
  font-size: 0.85rem;
  font-weight: 700;
}

.question { display: grid; gap: 0.35rem; max-width: 44rem; overflow-wrap: anywhere }
.question > * { margin: 0 }
h3 { font: 600 1rem / 1.6rem var(--font-sans) }
.meanwhile { color: var(--muted-foreground) }
.answers { display: flex; flex-wrap: wrap; align-items: start; gap: 0.4rem }

@media (max-width: 48rem) {
  .questions > li { grid-template-columns: auto minmax(0, 1fr) }
  .answers { grid-column: 2 }
}
