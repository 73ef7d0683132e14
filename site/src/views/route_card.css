.route-card { box-shadow: inset 0 4px var(--route); }
.pool { font-size: 0.8rem; }

.cycle { position: relative; display: grid; gap: 4px; margin: 0; }
.cycle b { color: var(--ink); }
.boxes, .spans { display: flex; }

.boxes {
  border-radius: 7px;
  background: color-mix(in srgb, var(--sunken) 55%, transparent);
}

.box {
  height: 38px;
  padding-top: 1px;
  border: 1.5px solid var(--route);
  border-radius: 7px 7px 0 0;
  background: color-mix(in srgb, var(--route) 9%, var(--panel));
  color: var(--route);
  font-size: 1rem;
  line-height: 1.2;
  text-align: center;
}

.box + .box { border-left: 0; }
.spans { position: absolute; inset: 24px 0 auto; height: 14px; }
.spans span { transition: width 250ms; }
.driving { background: var(--route); }
.detouring { background: repeating-linear-gradient(120deg, var(--route) 0 2px, var(--panel) 2px 4px); }
.resting { background: var(--ink); }

.detour-switch {
  display: flex;
  align-items: center;
  gap: 8px;
  min-height: 26px;
  font-weight: 400;
  cursor: pointer;
}

/* A price can make the words wrap. Two lines fit the row, so the controls below it stay put. */
.detour-switch > span { flex: 1; line-height: 0.92; }
.detour-switch .hint { white-space: nowrap; }

.detour-switch input:checked { border-color: var(--route); background-color: var(--route); }
.detour-periods { margin-block: 8px 6px; font-size: 0.8rem; }
.detour-periods :global(.choice) { flex: auto; }

.overlap { min-height: 2lh; color: var(--ink); }

@media (min-width: 1251px) {
  .room { display: none; }
}

@media (forced-colors: active) {
  .spans { forced-color-adjust: none; }
  .resting { background: CanvasText; }
}
