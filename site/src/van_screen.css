article { counter-reset: stop }

.route-stop {
  display: flex;
  align-items: center;
  gap: 0.75rem;
  margin: 0;
  padding: 0.625rem 1.25rem;
  border-top: 1px solid var(--border);
  background: color-mix(in srgb, var(--primary) 7%, transparent);
}

h3 { margin: 0 }

.stop-number {
  flex: none;
  display: grid;
  place-content: center;
  width: 1.75rem;
  height: 1.75rem;
  border-radius: 50%;
  background: var(--primary);
  color: var(--primary-foreground);
  font-weight: 600;
}

.stop-number::before { counter-increment: stop; content: counter(stop) }

@media (width < 40rem) {
  .route-stop { padding-inline: 0.875rem }
  .depart { width: 100% }
}
