.page { max-width: 1560px; margin: 0 auto; padding: 14px 20px 48px; }

.masthead { display: flex; flex-wrap: wrap; align-items: center; gap: 8px 12px; margin-bottom: 12px; }
.masthead img { width: 44px; height: 44px; }
.masthead hgroup { flex: 1 1 240px; }
.masthead h1 { font-size: 1.45rem; font-weight: 800; letter-spacing: -0.02em; }
.masthead p { margin: 0; }

main, main > div { display: grid; grid-template-columns: minmax(0, 1fr); gap: 12px; }
.stage { grid-template-columns: minmax(0, 11fr) minmax(0, 10fr) calc(25% - 9px); }
.settings { grid-template-columns: repeat(4, minmax(0, 1fr)); }
.advisers { display: grid; grid-template-rows: 1fr auto; gap: 12px; }
.paperwork { grid-template-columns: minmax(0, 9fr) minmax(0, 5fr); }

@media screen and (max-width: 1250px) {
  .paperwork { grid-template-columns: minmax(0, 1fr); }
  main, .settings, .advisers { grid-template: none / repeat(2, minmax(0, 1fr)); }
  main > div, .advisers { grid-column: 1 / -1; }

  /* The settings stay next to the drawings that they change, and the advisers move below them. */
  .stage { display: contents; }
  .advisers { align-items: start; }
  .advisers, .day, .paperwork { order: 1; }
}

@media screen and (max-width: 720px) {
  .page { padding-inline: 10px; }
  main, .settings, .advisers { grid-template-columns: minmax(0, 1fr); }
}

@media print {
  .page { padding: 0; }
  .masthead, main > div { display: none; }
  main, main > .paperwork { display: block; }
}
