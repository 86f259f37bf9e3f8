.scene { align-self: center; min-height: 0; max-width: 100%; aspect-ratio: var(--picture-ratio) }
.spring { --zenith: #a9dbe2; --horizon: #fbf5d9; --sun: #fffbe0; --cloud: #fffc; --foliage: #5f9e57 }
.summer { --zenith: #f6c583; --horizon: #fdf0cd; --sun: #fff6d2; --cloud: #fff4; --foliage: #8b9644 }
.monsoon { --zenith: #6f8799; --horizon: #d3e0d8; --sun: #fff2; --cloud: #566b7ccc; --foliage: #37795a }

/* She practices on a fallen leaf. */
.drill :global(.cradle) { --leaf: #c79b4b; --vein: #f7e6b4 }
.cry { fill: var(--madder); stroke: var(--paper); stroke-width: 3; stroke-linejoin: round; paint-order: stroke; font: italic bold 17px var(--font-heading); text-anchor: middle; rotate: -7deg }

@media (prefers-reduced-motion: no-preference) {
  .idle { transform-origin: 0 -68px; animation: stir 3.4s ease-in-out infinite alternate }
}

@keyframes stir { from { rotate: -1deg } to { rotate: 1.2deg } }
