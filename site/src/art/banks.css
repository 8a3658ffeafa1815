.banks { display: block; overflow: visible; width: 100%; fill: var(--ink); font-size: 13px }
.headings { fill: var(--faded); font-style: italic }
.far-bank { fill: #ddd5c6 }
.near-bank { fill: #f3e2ae }
.river { fill: #b3cfd3 }
.name { fill: var(--person); font-size: 15px; font-weight: 700 }
.track { stroke: #2b242133; stroke-dasharray: 2 4 }
.footbridge { fill: none; stroke: #a9835a; stroke-width: 6; stroke-dasharray: 5 1 }
.favor { fill: #fffaf0; stroke: #b98a1f; stroke-width: 2 }
.bar { fill: var(--red) }
.accusation { fill: var(--pencil); font-style: italic }
.sympathy { font-weight: 700; stroke: #fffaf0; stroke-width: 3; stroke-linejoin: round; paint-order: stroke }

@media (max-width: 30rem) {
  .banks { font-size: 16px }
  .name { font-size: 17px }
}

/* A high-contrast theme replaces the paper but not an SVG's inks. A sympathy has its own backing. */
@media (forced-colors: active) {
  .headings, .name, .suspicion, .accusation { fill: CanvasText }
}

@media (prefers-reduced-motion: no-preference) {
  .walker, .suspicion, .bar { transition: translate 0.9s ease-in-out, width 0.9s ease-in-out }
}
