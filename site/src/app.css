main { display: grid; grid-template-columns: minmax(0, 1fr); gap: 1rem; max-width: 84rem; margin: auto; padding: 1rem 1.5rem 2rem }
footer { color: var(--muted-foreground) }
header, footer { display: flex; flex-wrap: wrap; align-items: baseline; justify-content: space-between; gap: .25rem 1.5rem }
h1 { font-size: clamp(1.4rem, 3vw, 2rem); font-style: italic }
h1, .goal { margin: 0 }
.goal { color: var(--madder); font: italic 1.1rem var(--font-heading) }

@media (max-width: 58rem) {
  main { padding-inline: .75rem }
}
