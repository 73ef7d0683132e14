.route-mark {
  display: inline-grid;
  flex: none;
  place-items: center;
  width: 1.5em;
  height: 1.5em;
  border-radius: 50%;
  background: var(--route);
  color: var(--panel);
  font-size: 0.9em;
  font-weight: 700;
  line-height: 1;
  print-color-adjust: exact;
}

.price {
  padding: 1px 5px;
  border-radius: 5px;
  font-size: 0.68rem;
  font-weight: 700;
  line-height: 1.25;
  white-space: nowrap;
}

.costs { background: color-mix(in srgb, var(--bad) 14%, var(--panel)); color: var(--bad); }
.saves { background: var(--good); color: var(--panel); }

.bus-mark {
  display: inline-block;
  width: 2em;
  border: 1.5px solid var(--bus-ink);
  border-radius: 5px;
  background: var(--bus);
  color: var(--bus-ink);
  font-weight: 800;
  line-height: 1.3;
  text-align: center;
}

@media (forced-colors: active) {
  .route-mark, .saves { forced-color-adjust: none; }
}
