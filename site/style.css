@import "stet/look";

/* The green of an old library van, on warm paper, with a book face for headings. */
@palette { color: #2f6b4a; gray: warm }

:root {
  --font-heading: "Iowan Old Style", "Palatino Linotype", Charter, Georgia, serif;
  --font-size: 15px;
}

.brand { font-family: var(--font-heading) }
.short-form { max-width: 28rem }
.pair { display: grid; grid-template-columns: repeat(2, minmax(0, 1fr)); gap: 1rem }
.grow { flex: 1 }

.sign-in { width: calc(100% - 2rem); max-width: 26rem; margin: 12vh auto 2rem }
.sign-in .emblem { width: 2.75rem; height: 2.75rem; color: var(--primary-text) }
.signed-out { visibility: hidden }
.sign-in-again { width: 28rem; border: 0; background: none; box-shadow: none }
.sign-in-again[open] { display: grid; gap: 1rem }
.sign-in-again > .row { order: -1 }
.sign-in-again > .sign-in { width: 100%; margin: 0 }
.sign-in-again::backdrop { background: var(--background) }
