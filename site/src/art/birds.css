.legs, .tucked-legs { fill: none; stroke: #c58a68; stroke-width: 1.1; stroke-linecap: round; stroke-linejoin: round }
.portrait { width: min(6rem, 100%); height: auto }
.quills { fill: none; stroke: #4f6124; stroke-width: .6; stroke-linecap: round }
.ring { fill: var(--ring-color); stroke: white; stroke-width: .6; translate: 33.3px 33px; rotate: 30deg }

/* She spends most of a show in the air, so her ring has to be seen there too. */
.flying .legs, .bird:not(.flying) .tucked-legs { display: none }
.flying .ring { translate: 40.5px 31.5px; rotate: -72deg }

@media (prefers-reduced-motion: no-preference) {
  .tail { transform-origin: 50px 12px; animation: flick 2.6s infinite }
  .eye { transform-origin: 19px -2px; animation: blink 4.3s infinite }
  .flying .wing { transform-origin: 30px 8px; animation: flap .13s infinite alternate }
}

@keyframes flick { 0%, 70%, 86%, 100% { rotate: 0deg } 78%, 93% { rotate: -13deg } }
@keyframes blink { 0%, 94%, 100% { scale: 1 1 } 97% { scale: 1 .1 } }
@keyframes flap { from { rotate: 15deg } to { rotate: -85deg } }
