.speckles { stroke: #a9603c; stroke-width: 1.1; stroke-linecap: round }
.down { fill: #efe0bd }
.weighs-3 { fill: #e9a996 }
.weighs-5 { fill: #a89880 }
.weighs-7 { fill: #c3c874 }
.tuft { stroke: #efe6d0; stroke-width: .7; stroke-linecap: round }
.gape { fill: #d8452f; stroke: #ffd84d; stroke-width: 1.1; stroke-linejoin: round }

@media (prefers-reduced-motion: no-preference) {
  .chick { animation: beg .4s ease-in-out infinite alternate }
}

@keyframes beg { to { translate: 0 -2.5px; rotate: 5deg } }
