.portrait {
  flex: none;
  width: var(--portrait-size, 3rem);
  height: var(--portrait-size, 3rem);
  border-radius: 50%;
  background: color-mix(in srgb, var(--person) 22%, var(--paper));
}

.drawn { fill: none; stroke: var(--ink); stroke-width: 1.3; stroke-linecap: round; stroke-linejoin: round }
.skin { fill: var(--skin, #f3d9b8) }
.coat { fill: var(--coat, var(--person)) }
.linen { fill: var(--skin, #fffaf0) }
.dark-hair { fill: #3a2f2b }
.gray-hair { fill: var(--skin, #d9d4c8) }
.red-hair { fill: var(--coat, #c9722f) }
.eyes { stroke-width: 2.8 }
.fine { stroke-width: 0.9 }
.pencil { stroke: var(--gold); stroke-width: 2 }
.chain { stroke: var(--gold); stroke-width: 3.4; stroke-dasharray: 0.1 4 }
.cheeks { stroke: #d9776688; stroke-width: 6 }
