h1, dd { overflow-wrap: anywhere }

.facts { display: grid; grid-template-columns: auto minmax(0, 1fr); align-items: baseline; align-self: start; gap: 1rem 2rem }
.facts dt { color: var(--muted-foreground) }
.facts dd { margin: 0 }
.note { white-space: pre-line }

.history { margin: 0 0.3rem; padding: 0; list-style: none }
.history li { position: relative; display: grid; margin: 0; padding: 0 1.25rem 1rem; border-inline-start: 2px solid var(--border); line-height: 1.3 }
.history li:last-child { border-color: transparent; font-weight: 600 }
.history small { font-weight: 400 }

.history li::before {
  content: "";
  position: absolute;
  inset-block-start: 0.2rem;
  inset-inline-start: calc(-0.375rem - 1px);
  width: 0.75rem;
  height: 0.75rem;
  border-radius: 50%;
  background: var(--primary);
}
