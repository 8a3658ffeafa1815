.vignette { fill: none; stroke: var(--ink); stroke-width: 1.8; stroke-linecap: round; stroke-linejoin: round }
.backdrop { fill: #fdf8ea; stroke: none }
.ground { fill: color-mix(in srgb, var(--narrator) 28%, var(--paper)); stroke: none }
.rim { stroke-width: 3 }
.coat { fill: var(--coat, var(--person)) }
.sleeve { stroke: var(--coat, var(--person)); stroke-width: 7.5 }
.apron { fill: #fffaf0cc; stroke-width: 1 }
.hand { fill: var(--skin, #f3d9b8) }
.legs { stroke-width: 6 }

.slant-fond .backdrop { fill: #fff3c9 }
.slant-fond .rim { stroke: #b98a1f; stroke-width: 4 }
.rays { stroke: #f6d87c; stroke-width: 100; stroke-dasharray: 1; stroke-linecap: butt }

.slant-harsh { --skin: #d3d2bd }
.slant-harsh .backdrop { fill: #b8b2ad }
.slant-harsh .ground { fill: #857e7c }
.gloom { fill: #57505a; stroke: none }

.hearsay { --coat: #fffdf6; --skin: #fffdf6 }
.hearsay .shape { fill: #fffdf6 }
.hearsay .rim { stroke-dasharray: 7 9 }
.teller { --coat: initial; --skin: initial }
.badge-back { fill: #fffdf6 }
