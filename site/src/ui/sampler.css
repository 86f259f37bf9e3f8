.sampler { display: grid; grid-template-columns: minmax(0, 1fr); gap: 1rem; padding: 1rem; border: .6rem solid #84593a; border-radius: .5rem; background: var(--linen); box-shadow: inset 0 1px 8px #4a2f1455, 0 3px 12px #5a431633 }
hgroup { text-align: center }
h2 { color: var(--madder); font-size: 1.7rem; font-variant: small-caps; letter-spacing: .12em }
.totals, .merit { max-width: none; color: #5c5138; font: italic 1.05rem var(--font-heading) }
.border { width: 100%; height: 24px; stroke-width: 1.4; stroke-linecap: round }

.patches { display: flex; flex-wrap: wrap; justify-content: center; gap: 1rem .5rem }
.patch, .blank { width: min(10.6rem, 47%); border-radius: .6rem; text-align: center }
.patch { display: grid; justify-items: center; align-content: start; gap: .1rem; padding: .5rem 1rem; font-family: var(--font-heading) }
.patch:hover { background: #fff7 }
.patch svg { width: 100%; height: auto; filter: drop-shadow(1px 3px 2px #4a2f1455) }
.tack { stroke: var(--madder); stroke-width: 1.8; stroke-linecap: round }
b { font-size: 1.1rem }
small { color: #5c5138; font-size: .9rem }
.fledged { color: #3b6327 }
.failed { color: var(--madder) }
.ribbon { margin-top: .2rem; padding: .1rem 1.1rem; background: var(--madder); color: white; font-style: italic; clip-path: polygon(0 0, 100% 0, 93% 50%, 100% 100%, 0 100%, 7% 50%) }
.blank { display: grid; place-items: center; min-height: 12rem; margin: 0; padding: 1rem; border: 2px dashed #bba97f; color: #5c5138; font: italic 1rem var(--font-heading) }
