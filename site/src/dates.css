.date-stamp {
  flex: none;
  display: grid;
  place-content: center;
  width: 3.25rem;
  height: 3.25rem;
  border: 2px solid;
  border-radius: 0.5rem;
  color: var(--primary-text);
  line-height: 1.05;
  text-align: center;
  rotate: -3deg;
}

small { color: inherit; font-size: 0.7rem; font-weight: 700; letter-spacing: 0.1em; text-transform: uppercase }
b { font-family: var(--font-heading); font-size: 1.5rem }
