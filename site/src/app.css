main { display: grid; grid-template-columns: minmax(0, 1fr); gap: 1rem; max-width: 84rem; margin: auto; padding: 1rem 1.5rem 2rem }
footer { color: var(--muted-foreground) }
header, footer { display: flex; flex-wrap: wrap; align-items: baseline; justify-content: space-between; gap: .25rem 1.5rem }
h1 { font-size: clamp(1.4rem, 3vw, 2rem); font-style: italic }
h1, .goal { margin: 0 }
.goal { color: var(--madder); font: italic 1.1rem var(--font-heading) }
.cleared { visibility: hidden }
.workshop { --stage-limit: 100svh; display: flex; flex-direction: column; gap: 1.25rem; outline: none }

@media (max-width: 58rem) {
  main { padding-inline: .75rem }
  .workshop { gap: .75rem }
}

/* A window this tall can show the practice buttons and the masthead at once. */
@media (height >= 30rem) {
  .workshop { --stage-limit: calc(100svh - 4.5rem) }
}

/* Wherever there's room, she stays in sight while the player scrolls down to the practice buttons.
   In a wide window she's beside them, in a column no wider than the picture that will fit. */
@media (width > 58rem), (width >= 40rem) and (orientation: landscape) {
  .workshop { display: grid; grid-template-columns: minmax(0, max(18rem, (var(--stage-limit) - 6rem) * 300 / 215)) minmax(min(25rem, 50%), 1fr) }
  .wings > :global(*) { position: sticky; top: 0; z-index: 1; height: 100% }

  /* A drill follows the window past the foot of its column. These two cancel out in the layout. */
  .drilling > :global(*) { margin-bottom: -100svh }
  .drilling::after { content: ""; display: block; height: 100svh }
}

/* In a narrow one she's above them, and the keyboard's focus has to stay clear of her. */
@media (width <= 58rem) and (orientation: portrait) and (height >= 34rem), (width < 40rem) and (height >= 34rem) {
  .workshop { --stage-limit: 65svh }
  .wings { position: sticky; top: 0; z-index: 1 }
  .wings + :global(*) :global(button:not(dialog *)) { scroll-margin-top: min(100vw * 215 / 300 + 5.5rem, var(--stage-limit)) }
}
