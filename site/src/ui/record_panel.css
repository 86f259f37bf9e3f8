.record { display: grid; grid-template-columns: repeat(auto-fit, minmax(min(19rem, 100%), 1fr)); align-items: start; gap: 1rem 2.5rem; padding: 1.1rem 1.25rem }
h2 { font-size: 1.35rem }
h3 { font-size: 1.05rem }
ol { display: grid; gap: .3rem; margin: .5rem 0 0; padding: 0; --stitch: var(--moss) }
li { display: grid; grid-template-columns: auto 5.8rem 1fr 5.8rem; align-items: center; gap: .5rem; margin: 0 }
small { color: var(--muted-foreground); text-align: right; white-space: nowrap }
.untried { --stitch: #d9a62e }
