.notes { display: flex; flex-direction: column; gap: .8rem; align-self: stretch; padding: .8rem 1rem 1rem }
h2 { font-size: 1.35rem }
ol, ul, li, p, h3 { margin: 0; padding: 0; list-style: none }
.log { flex: 1 1 0; min-height: 10rem; overflow: hidden; font: 1rem/1.3 var(--font-heading); mask: linear-gradient(black 60%, transparent) }
li { padding-block: .5rem; border-bottom: 1px solid #eee4cc }
.blunder { color: var(--madder) }

.verdict { padding-top: .5rem; color: var(--madder); font-size: 2.2rem; font-style: italic; text-align: center }
.fledged { color: var(--moss) }
.scores li { display: grid; grid-template-columns: 6rem 1fr auto }
.gain { color: var(--moss); font-weight: 700 }
.remark { font: italic 1rem/1.3 var(--font-heading) }
.news { padding: .5rem .75rem; border-radius: .5rem; background: #fbeec1 }
.primary { width: 100%; min-height: 2.6rem; margin-top: auto; font-size: 1rem }
