main { display: grid; grid-template-columns: minmax(0, 1fr); gap: 1rem; max-width: 84rem; margin: auto; padding: 1rem 1.5rem 2rem }
footer { color: var(--muted-foreground) }
header, footer { display: flex; flex-wrap: wrap; align-items: baseline; justify-content: space-between; gap: .25rem 1.5rem }
h1 { font-size: clamp(1.4rem, 3vw, 2rem); font-style: italic }
h1, .goal { margin: 0 }
.goal { color: var(--madder); font: italic 1.1rem var(--font-heading) }

/* In a short window, the stage is only as wide as the picture that will fit above its caption. */
.workshop { display: grid; grid-template-columns: minmax(0, max(18rem, (100svh - 6rem) * 300 / 215)) minmax(25rem, 1fr); gap: 1.25rem; align-items: start; outline: none }

@media (max-width: 58rem) {
  main { padding-inline: .75rem }
  .workshop { display: flex; flex-direction: column; align-items: stretch; gap: .75rem }
}
