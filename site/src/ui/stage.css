/* The stage is never taller than the window. It's the picture that shrinks, and not the caption. */
section { display: flex; flex-direction: column; max-height: var(--stage-limit); overflow: hidden; outline: none; container-type: inline-size }
footer { display: flex; flex: 1 0 auto; align-items: center; min-height: 5rem; padding: .6rem 1.1rem }
.caption { flex: 1; margin: 0 }

/* The room that's kept for the longest caption is measured in the caption's own type. */
.caption, footer > :global(.room) { font: 1.15rem/1.35 var(--font-heading) }
.controls { display: flex; gap: .3rem; margin-left: .75rem }
[aria-pressed=true] { background: var(--moss); color: white }

@container (max-width: 34.4rem) {
  footer { min-height: 5.4rem; padding: .3rem .75rem }
  .caption, footer > :global(.room) { font-size: .95rem; line-height: 1.2 }
}
