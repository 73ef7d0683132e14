.setting {
  display: flex;
  align-items: center;
  justify-content: space-between;
  gap: 8px;
}

.stacked { flex-direction: column; align-items: stretch; }

.choices, .stepper {
  display: flex;
  flex: none;
  padding: 2px;
  border-radius: 9px;
  background: var(--sunken);
}

.choice, .stepper button {
  position: relative;
  display: flex;
  align-items: center;
  justify-content: center;
  width: auto;
  min-width: 32px;
  height: 28px;
  min-height: 0;
  padding: 0 4px;
  border-radius: 7px;
  font-weight: 600;
  cursor: pointer;
}

.choice { flex: 1; }
.choice:hover, .stepper button:enabled:hover { background: var(--rule); }
.choice:has(:checked) { background: var(--route, var(--ink)); color: var(--panel); }
.choice:has(:focus-visible) { outline: 2px solid var(--ink); outline-offset: 2px; }
.choice input { position: absolute; inset: 0; width: 100%; height: 100%; margin: 0; opacity: 0; cursor: inherit; }

.stepper button:disabled { opacity: 0.3; cursor: default; }

.stepper input {
  width: 38px;
  height: 28px;
  min-height: 0;
  padding: 0;
  border-color: var(--rule);
  background: var(--panel);
  font-weight: 600;
  text-align: center;
}

.tag {
  position: absolute;
  top: -9px;
  left: 50%;
  display: flex;
  translate: -50%;
  scale: 0.9;
  pointer-events: none;
}

@media (forced-colors: active) {
  .choice:has(:checked) { forced-color-adjust: none; background: Highlight; color: HighlightText; }
  .choice:has(:focus-visible) { outline-color: CanvasText; }
}
