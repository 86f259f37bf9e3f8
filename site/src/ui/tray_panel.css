ul { display: grid; gap: .3rem; margin: 0; padding: 0 }
li { display: grid; grid-template-columns: auto 1fr auto .8rem auto; align-items: center; gap: .5rem; margin: 0; line-height: 1.2 }
output { font-weight: 600; text-align: center }
small, p { color: var(--muted-foreground); font-size: .78rem }
p { margin: 0; line-height: 1.1 }
.spare { white-space: nowrap }
.prospect { color: inherit; font-weight: 600 }

/* It's kept below the other notes, where it leaves no hole between them. */
.room-for-note { order: 1 }
