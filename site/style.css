@import "stet/look";

@palette { color: #1f6f5c; gray: warm; buttons: ink }

:root {
  scroll-padding-top: 100px;
  --font-size: 14px;
  --radius: 8px;
  --page: light-dark(#f4efe4, #14171c);
  --panel: light-dark(#fffdf8, #1e232b);
  --sunken: light-dark(#efe9db, #2a303a);
  --rule: light-dark(#ddd5c3, #3a424e);
  --ink: light-dark(#1d2530, #edeae2);
  --faint: light-dark(#666257, #a8adb5);
  --bus: #ffcf5c;
  --bus-ink: #1d2530;
  --good: light-dark(#17753f, #62d394);
  --bad: light-dark(#c0272d, #ff8a85);
}

/* Whatever belongs to a route has its class, and draws itself in `--route`. */
.route-1 { --route: light-dark(#1569bd, #62b0ff); }
.route-2 { --route: light-dark(#b35a00, #ffab4a); }
.route-3 { --route: light-dark(#8a3bb0, #d29bf2); }

body {
  background: var(--page);
  color: var(--ink);
  font-variant-numeric: tabular-nums;
}

h1, h2, h3, p, figure { margin: 0; }

.panel {
  display: flex;
  flex-direction: column;
  gap: 10px;
  min-width: 0;
  padding: 14px 16px;
  border: 1px solid var(--rule);
  border-radius: 14px;
  background: var(--panel);
}

.panel h2 { font-size: 1.05rem; font-weight: 700; }

.panel > header {
  display: flex;
  flex-wrap: wrap;
  align-items: center;
  justify-content: space-between;
  gap: 2px 10px;
}

.hint { color: var(--faint); font-size: 0.8rem; }

@media print {
  body { background: none; }
}
