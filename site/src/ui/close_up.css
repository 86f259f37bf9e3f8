.close-up { width: min(62rem, 95vw); max-width: none; background: var(--paper) }
h2 { font-size: 1.5rem }
.specimen { display: grid; grid-template-columns: 20rem minmax(0, 1fr); gap: 1.25rem; align-items: start }
.mount { overflow: hidden; border-radius: .6rem }
svg { display: block; width: 100%; background: var(--linen) }
.stitches { max-height: 21.8rem; overflow: auto }

@media (max-width: 50rem) {
  .specimen { grid-template-columns: minmax(0, 1fr) }
  .stitches { max-height: none; font-size: .8rem }
  .stitches :global(:is(th, td, th button)) { min-width: 0; padding-inline: .15rem; white-space: normal }
  .stitches :global(:is(th, td):nth-child(2)) { padding-inline-start: .7rem }
  .mount { width: min(15rem, 100%); margin: auto }
}

@media (max-width: 26rem) {
  .close-up { padding-inline: .6rem }
}
