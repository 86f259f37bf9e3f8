.skill { display: grid; grid-template-columns: 4.9rem 1fr 1.7rem auto; align-items: center; column-gap: .5rem; line-height: 1.2 }
.level { font-weight: 600; text-align: right; font-variant-numeric: tabular-nums }
button { grid-row: span 2 }
small { grid-column: span 3; color: var(--muted-foreground); font-size: .78rem }
.gifted { --stitch: #d9a62e }
strong { color: var(--madder) }

/* "Her gift." is bold, and room is kept in one weight, so it's kept in the wider one. */
.gifted :global(.room) { font-weight: bold }
