.scroller { overflow-x: auto; }

.strip {
  display: grid;
  grid-template-columns: 30px 1fr 180px;
  align-items: center;
  gap: 12px;
  min-width: 1050px;
  padding-block: 3px;
}

.hours, .rushes, .lane { position: relative; grid-column: 2; }
.hours, .rushes { height: 18px; }
.hours span { position: absolute; translate: -50%; }
.lane { height: 28px; border-radius: 4px; background: var(--sunken); }
.lane span { position: absolute; }

.rush {
  position: absolute;
  inset-block: 0;
  border-radius: 4px;
  background: var(--bus);
  color: var(--bus-ink);
  font-size: 0.8rem;
  font-weight: 700;
  line-height: 18px;
  text-align: center;
  cursor: default;
}

.trip {
  inset-block: 0;
  border-radius: 4px;
  background: var(--route);
  box-shadow: 0 0 0 0.5px var(--panel);
  color: var(--panel);
  font-size: 0.8rem;
  font-weight: 700;
  line-height: 28px;
  text-align: center;
  cursor: default;
}

.pause { inset-block: 11px; background: var(--ink); }
.now { inset-block: -3px; width: 2px; background: var(--ink); pointer-events: none; }

/* A trip keeps its route's color, as it does on the map and the clock. */
@media (forced-colors: active) {
  .trip, .rush { forced-color-adjust: none; }
  .rush, .pause, .now { background: CanvasText; color: Canvas; }
}
