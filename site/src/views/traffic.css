.bus { pointer-events: none; }
.bus rect { fill: var(--bus); stroke: var(--route, var(--ink)); stroke-width: 2.5; }
.bus circle { fill: var(--ink); }
.bus text { fill: var(--bus-ink); font-size: 15px; font-weight: 800; text-anchor: middle; dominant-baseline: central; }

.playback { display: flex; align-items: center; gap: 12px; }
.playback button { flex: none; width: 132px; }
.playback input { flex: 1; min-width: 0; accent-color: var(--ink); }
.playback b { font-size: 1.1rem; }
