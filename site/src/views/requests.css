details { margin: 0; padding: 0; border: 0; border-top: 1px solid var(--rule); }
summary { min-height: 36px; padding: 4px 0; font-size: 0.95rem; font-weight: 600; }
summary span:first-child { flex: 1; }

ul { display: grid; gap: 4px; margin: 0 0 10px; padding: 0; list-style: none; }
li { position: relative; display: grid; grid-template-columns: auto 1fr; gap: 6px; margin: 0; font-size: 0.82rem; line-height: 1.25; }
.met { color: var(--good); }

.stamp {
  padding: 0 4px;
  border: 2px solid;
  border-radius: 4px;
  color: var(--good);
  font-size: 0.6rem;
  font-weight: 800;
  text-transform: uppercase;
  rotate: -5deg;
}
