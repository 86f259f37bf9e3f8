.pots { display: grid; grid-template-columns: repeat(4, minmax(0, 1fr)); gap: .4rem }
.pot, .packet { display: grid; justify-items: center; align-content: start; gap: 0; padding: .3rem .1rem; border: 1px solid var(--hem); border-radius: .6rem; background: #f3f3de; text-align: center; white-space: normal; line-height: 1.25 }
:is(.pot, .packet):hover:enabled { border-color: var(--moss); background: #e8efcf }
.pot { font-size: .78rem }
.pot svg { height: 3.2rem }
.pot small { font-size: .72rem }
small { display: block; color: var(--muted-foreground) }
.invitation { color: var(--madder); text-decoration: underline }

/* A quarter of a phone's width is too little for "Lemongrass". */
@container (max-width: 22.4rem) {
  .pots { grid-template-columns: repeat(2, minmax(0, 1fr)) }
  .pot { grid-template-columns: auto 1fr; place-items: center start; column-gap: .2rem }
  .pot svg { grid-row: span 2 }
  .pot b { align-self: end }
  .pot small { align-self: start }
}

.seeds { width: min(44rem, 94vw); max-width: none }
header { display: flex; align-items: center; justify-content: space-between; gap: .5rem }
header > * { margin: 0 }
.packets { display: grid; grid-template-columns: repeat(auto-fit, minmax(min(11rem, 40%), 1fr)); gap: .6rem }
.packet { gap: .3rem; padding: .7rem; font-size: .85rem }
.packet:disabled { opacity: .45 }
.packet svg { height: 5.5rem }
.packet small { margin-top: .3rem }
