.plans { display: grid; gap: .55rem; min-width: 0; margin: 0; padding: .8rem 1rem 1rem; align-self: stretch; align-content: space-between; container-type: inline-size }
h2, h3, p { margin: 0 }
h2 { font-size: 1.35rem }
h3 small { color: var(--muted-foreground); font: .78rem var(--font-sans) }
h3 { display: flex; align-items: baseline; justify-content: space-between; font-size: 1.05rem; line-height: 1.2 }
.forecast { color: var(--muted-foreground); font-size: .85rem }
.plans > section { display: grid; gap: .45rem; padding-top: .5rem; border-top: 2px dashed var(--hem) }
.primary { width: 100%; min-height: 2.6rem; font-size: 1rem }
