.map {
  --ground: color-mix(in srgb, var(--sunken) 45%, var(--panel));
  width: 100%;
  margin-block: auto;
  border-radius: 10px;
  background: var(--ground);
  user-select: none;
}

path { fill: none; stroke-linecap: round; stroke-linejoin: round; }
text { fill: var(--ink); font-size: 15px; text-anchor: middle; dominant-baseline: central; }

.meadow { fill: #6aa84f1f; }
.tree { fill: #5b9a4a66; }
.house { fill: var(--rule); }
.river { stroke: #58b4dc45; stroke-width: 16; }
.rails { stroke: var(--rule); stroke-width: 3; }
.sleepers { stroke: var(--rule); stroke-width: 10; stroke-dasharray: 2 10; stroke-linecap: butt; }

.line { stroke: var(--route); stroke-width: 7; }
.stop, .place { pointer-events: none; }
.stop circle { fill: var(--panel); stroke: var(--route); stroke-width: 3; }
.stop text { fill: var(--faint); }

.detour { cursor: pointer; }
.detour .reach { stroke: var(--route); stroke-width: 20; stroke-opacity: 0; transition: stroke-opacity 150ms; }
.detour:hover .reach { stroke-opacity: 0.16; }
.detour .dots { stroke: var(--route); stroke-width: 3; stroke-dasharray: 0.1 7; }
.detour circle { fill: var(--panel); stroke: var(--route); stroke-width: 2; }
.detour text { pointer-events: none; fill: var(--route); font-size: 14px; font-weight: 700; }
.detour.on circle { fill: var(--route); }
.detour.on circle + text { fill: var(--panel); }
.detour.part-day .dots { stroke-width: 6; stroke-dasharray: 10 5; stroke-linecap: butt; }
.detour .when text { font-size: 12px; }

.place { color: var(--faint); }
.place rect { fill: var(--panel); stroke: var(--faint); stroke-width: 1.5; }
.place text { font-weight: 700; }
.place.served { color: var(--panel); }
.place.served rect { fill: var(--good); stroke: var(--good); }
.glyph { font-size: 22px; }

.square rect { fill: var(--panel); stroke: var(--ink); stroke-width: 3.5; }
.square text { font-weight: 700; }
