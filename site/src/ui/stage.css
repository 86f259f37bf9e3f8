section { display: grid; grid-template-rows: auto 1fr; overflow: hidden; outline: none; scroll-margin: .5rem }
footer { display: flex; align-items: center; gap: .75rem; min-height: 5rem; padding: .6rem 1.1rem }
.caption { flex: 1; margin: 0; font: 1.15rem/1.35 var(--font-heading) }
.controls { display: flex; gap: .3rem }
[aria-pressed=true] { background: var(--moss); color: white }

@media (max-width: 36rem) {
  footer { min-height: 6.2rem; padding-inline: .75rem }
  .caption { font-size: 1rem; line-height: 1.25 }
}
