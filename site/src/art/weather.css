.streak { fill: none; stroke: #fffd; stroke-width: 1.2; stroke-linecap: round }
.rain { stroke: #fff9; stroke-width: .5; stroke-linecap: round }

@media (prefers-reduced-motion: no-preference) {
  .rain { animation: fall 1.6s linear infinite }
}

@keyframes fall { to { translate: -40px 240px } }
