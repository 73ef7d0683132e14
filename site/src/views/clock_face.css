/* It isn't centered vertically, or it would move during a drag whenever the text below it wraps. */
.dial { width: min(100%, 400px); margin: 0 auto; user-select: none; }

.hour { width: auto; min-height: 28px; padding-block: 0; font-weight: 600; }
header .hint { flex-basis: 100%; }

path, .track { fill: none; }
text { text-anchor: middle; dominant-baseline: central; pointer-events: none; }

.rim { fill: none; stroke: var(--ink); stroke-width: 4; }
.tick { stroke: var(--faint); }
.tick.fifth { stroke: var(--ink); stroke-width: 2.5; }
.numeral { fill: var(--ink); font-size: 16px; font-weight: 600; }

.hand, .hub { fill: var(--ink); }
.time { fill: var(--panel); font-size: 23px; font-weight: 700; }

.track { stroke: var(--route); stroke-width: 22; stroke-opacity: 0.15; }
.rest { stroke: var(--route); stroke-width: 22; stroke-opacity: 0.35; }
.rest.late { stroke: var(--bad); stroke-width: 13; stroke-opacity: 1; }

.thread { stroke: var(--good); stroke-width: 2.5; transition: opacity 150ms; }
.thread.dimmed { opacity: 0.1; }

.arrival circle { fill: var(--panel); stroke: var(--route); stroke-width: 3.5; }
.departure { cursor: grab; }
.departure:active { cursor: grabbing; }
.departure circle { fill: var(--route); stroke: var(--panel); stroke-width: 2; }
.departure text { fill: var(--panel); font-size: 15px; font-weight: 700; }

ul { margin: 0; padding: 0; list-style: none; }
li { display: flex; align-items: center; gap: 3px; margin: 0; }

.key { margin-top: auto; display: flex; flex-wrap: wrap; justify-content: center; gap: 0 10px; font-size: 0.72rem; }
.key li::before { content: ""; width: 10px; height: 10px; }
.arrives::before { border: 2px solid; border-radius: 50%; }
.leaves::before { border-radius: 50%; background: currentColor; }
.key .rests::before { background: currentColor; opacity: 0.4; }
.key .late::before { background: var(--bad); opacity: 1; }
.key .connects::before { height: 2px; background: var(--good); }

.pairings { display: grid; grid-template: auto auto / repeat(3, auto); grid-auto-flow: column; gap: 4px; }

.pairings li {
  padding: 3px 6px;
  border-radius: 7px;
  background: color-mix(in srgb, currentColor 9%, transparent);
  font-size: 0.78rem;
  line-height: 1.2;
  cursor: default;
}

.pairings b { margin-left: auto; text-align: right; }
.met { color: var(--good); }
.missed { color: var(--bad); }

@media (min-width: 1251px) {
  .dial { max-width: 26vw; }
}

@media (max-width: 1000px) {
  .pairings { grid-template: none / 1fr 1fr; grid-auto-flow: row; }
}

/* Forced colors leave the clock's own alone, so its key keeps them too. */
@media (forced-colors: active) {
  .key li::before { forced-color-adjust: none; color: CanvasText; }
  .key .rests:not(.late)::before { opacity: 0.5; }
}
