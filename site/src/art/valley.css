/* Each season's colors are mixed with the narrator's ink. */
.valley { fill: none; stroke: var(--ink); stroke-width: 1.4; stroke-linecap: round; stroke-linejoin: round }
.season-1 { --sky: #eef3ea; --hills: #c3d0bd; --land: #dbe3ae; --leaves: #f6dfe0; --water: #a9c3c2 }
.season-2 { --sky: #fdf3cd; --hills: #b3c99c; --land: #cbdb8c; --leaves: #7fa860; --water: #9ccbd4 }
.season-3 { --sky: #ffe3b8; --hills: #d3b48c; --land: #ecd08a; --leaves: #dd8a3c; --water: #a3bfc4 }
.season-4 { --sky: #b4bbbd; --hills: #8f9c98; --land: #aeb28c; --leaves: #9c7c4a; --water: #8a9490; --cloud: #76808a }
.season-5 { --sky: #1b2238; --hills: #2c364c; --land: #4a5663; --leaves: #323c46; --water: #222f48; --cloud: #3a445e }
.season-6 { --sky: #d5dae2; --hills: #e8ecf2; --land: #fff; --leaves: #fff; --water: #8499a8 }

.sky { fill: color-mix(in srgb, var(--person) 18%, var(--sky)); stroke: none }
.hills { fill: color-mix(in srgb, var(--person) 42%, var(--hills)); stroke: none }
.land { fill: color-mix(in srgb, var(--person) 17%, var(--land)); stroke: none }
.leaves { fill: color-mix(in srgb, var(--person) 20%, var(--leaves)) }
.river { --tint: color-mix(in srgb, var(--person) 24%, var(--water)); fill: var(--tint); stroke: var(--tint) }
.season-4 .river, .season-5 .river { stroke-width: 22 }
.sun { fill: #fff8dc; stroke: none }
.clouds { fill: var(--cloud, #fffdf6); stroke: none; opacity: 0.85 }
.road { stroke: #fff7e055; stroke-width: 11; stroke-linecap: butt }
.furrows { opacity: 0.25 }
.ripples { stroke: #fff9; stroke-width: 2 }
.stone { fill: #efe4cc }
.season-5 .stone { fill: #a9abb4 }
.joints { stroke-width: 1; opacity: 0.6 }
.voussoirs { stroke-width: 8; stroke-dasharray: 1 9; stroke-linecap: butt; opacity: 0.6 }
.timber { stroke: #6b4a2b; stroke-width: 3 }
.season-5 .timber { stroke: #c9a36b }
.flag { fill: var(--person); stroke: none }
.rain { stroke: #fff7; stroke-width: 1.2 }
.snow { stroke: #fff; stroke-width: 4; stroke-linecap: round }
