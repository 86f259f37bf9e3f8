section { display: grid; grid-template-rows: auto 1fr; align-self: stretch; overflow: hidden; outline: none }
footer { display: flex; align-items: center; gap: .75rem; min-height: 5rem; padding: .6rem 1.1rem }
.caption { flex: 1; margin: 0; font: 1.15rem/1.35 var(--font-heading) }
.controls { display: flex; gap: .3rem }
[aria-pressed=true] { background: var(--moss); color: white }

@media (max-width: 36rem) {
  footer { min-height: 5.4rem; padding: .3rem .75rem }
  .caption { font-size: .95rem; line-height: 1.2 }
}

/* On a phone she stays in sight while the player scrolls down to the practice buttons. */
@media (max-width: 30rem) and (min-height: 40rem) {
  section { position: sticky; top: 0; z-index: 1 }
}
