.figures { display: grid; grid-template-columns: repeat(3, 1fr); gap: 0; margin: 0; padding-block: .6rem; border-block: 2px dashed var(--hem); text-align: center }
.figures > div { display: block }
.figures dt { color: var(--muted-foreground); font-size: .78rem; font-weight: 400 }
.figures dd { margin: 0; font: bold 1.6rem/1.2 var(--font-heading) }
