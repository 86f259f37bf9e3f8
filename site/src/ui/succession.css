.offer { width: 100%; min-height: 2.3rem; border: 1px solid #d9a62e; background: #fbeec1; font-size: 1rem }
.offer:hover { background: #f7e29c }

.succession { width: min(36rem, 94vw); max-width: none }
.standard { color: var(--madder); font: italic 1.1rem var(--font-heading) }
.daughters { display: grid; grid-template-columns: repeat(3, minmax(0, 1fr)); gap: .5rem }
.daughter { display: grid; justify-items: center; align-content: start; gap: .3rem; padding: .7rem .3rem; border: 1px solid var(--hem); border-radius: .6rem; background: #f3f3de; font-size: .85rem; line-height: 1.25; text-align: center; white-space: normal }
.daughter:hover { border-color: var(--moss); background: #e8efcf }
