/* It's dark in both themes, like the blind on the front of a bus. */
.scoreboard {
  --blind: #1d2530;
  --red: #ff8a85;
  --green: #62d394;
  --lit: var(--bus);
  position: sticky;
  top: 6px;
  z-index: 20;
  display: flex;
  align-items: center;
  gap: 22px;
  height: 80px;
  margin-bottom: 12px;
  padding: 0 22px;
  border-radius: 14px;
  background: var(--blind);
  box-shadow: 0 2px 10px #0003;
  color: #c5cad2;
}

.dearer { --lit: var(--red); }
.cheaper { --lit: var(--green); }

.fleet { flex: none; color: var(--lit); font-weight: 600; }
.fleet b { font-size: 3rem; line-height: 1; }

.depot { display: flex; flex: none; flex-wrap: wrap; gap: 4px; width: 246px; }
.coach { width: 46px; fill: var(--bus); }
.crowded .coach { width: 27px; }
.coach .glass { fill: var(--blind); }
.coach circle { stroke: var(--blind); stroke-width: 2; }
.coach.new { fill: var(--red); }
.coach.saved { fill: var(--green); opacity: 0.3; }

.news { display: grid; flex: 1; min-width: 0; }
.news strong { color: var(--lit); font-size: 1.25rem; line-height: 1.2; }

.news span {
  display: -webkit-box;
  overflow: hidden;
  font-size: 0.8rem;
  line-height: 1.3;
  -webkit-box-orient: vertical;
  -webkit-line-clamp: 2;
}

dl { display: flex; flex: none; gap: 22px; margin: 0; }
dl div { display: flex; flex-direction: column-reverse; }
dt { color: inherit; font-size: 0.75rem; font-weight: 400; }
dd { margin: 0; color: #fff; font-size: 1.25rem; font-weight: 700; line-height: 1.2; }
.short dd { color: var(--red); }

@media (prefers-reduced-motion: no-preference) {
  .coach.new { animation: pull-in 500ms ease-out; }
}

@keyframes pull-in {
  from { opacity: 0; translate: -40px; }
}

@media (max-width: 1250px) {
  dl div:not(.connections) { display: none; }
}

@media (max-width: 900px) {
  .scoreboard { gap: 12px; height: 68px; padding: 0 14px; }
  .depot, .news span { display: none; }
  .fleet { display: grid; font-size: 0.7rem; line-height: 1; text-align: center; }
  .fleet b { font-size: 2.1rem; }
  .news strong, dd { font-size: 0.95rem; }
  dl { flex-direction: column; gap: 1px; }
  dd { line-height: 1.05; }
  dl:not(:has(.connections + .connections)) { max-width: 84px; }
  dt { font-size: 0.68rem; line-height: 1.15; }
}

@media (forced-colors: active) {
  .scoreboard { border: 1px solid; }
}

@media print {
  .scoreboard { display: none; }
}
