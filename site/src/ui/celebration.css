.celebration { display: grid; gap: .5rem; padding: .9rem .75rem; border: 3px double #d9a62e; background: var(--linen); text-align: center }
h2 { color: var(--madder); font-size: 1.6rem; font-variant: small-caps; letter-spacing: .08em }
p { max-width: none; color: #5c5138; font: italic 1.05rem var(--font-heading) }
.masterpieces { display: grid; grid-template-columns: repeat(4, minmax(0, 17rem)); justify-content: center; gap: .4rem }
figure { display: flex; align-items: center; justify-content: center; gap: .2rem; margin: 0 }
figure > svg { flex: none; width: min(6.5rem, 100%); height: auto; filter: drop-shadow(1px 3px 2px #4a2f1455) }
figcaption { display: grid; max-width: 6.5rem; justify-items: center; margin: 0; color: inherit; font: 1.05rem/1.25 var(--font-heading) }
small { color: #5c5138 }

@media (max-width: 58rem) {
  figure { flex-direction: column; justify-content: start; gap: 0 }
}
