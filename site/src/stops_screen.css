.village { display: grid }

.visit-line {
  position: relative;
  display: block;
  width: clamp(9rem, 22vw, 18rem);
  height: 0.75rem;
  background:
    linear-gradient(var(--border) 0 0) center / 100% 2px no-repeat,
    linear-gradient(to right, var(--border) 2px, transparent 0) 0 0 / 12.5% 100%;
}

.visit-line > span {
  position: absolute;
  width: 0.75rem;
  height: 0.75rem;
  margin-inline-start: -0.3rem;
  border-radius: 50%;
  background: var(--primary);
}
