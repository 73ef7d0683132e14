header :global([role="tablist"]) { flex-wrap: wrap; gap: 0 12px; }
.panel :global([role="tabpanel"]) { margin: 0; padding: 0; }

.sheet h3 { color: var(--route, var(--ink)); font-size: 1rem; }
.sheet p { margin-bottom: 8px; }

.times { --background: var(--panel); }

/* A long table is given wide columns of a fixed size, but these only need room for their headings. */
.times :global(table) { width: 100% !important; min-width: 0 !important; table-layout: auto; }
.times :global(:is(col, th)) { width: auto !important; }

.times :global(:is(th, td)) { max-width: none; height: auto; padding: 5px 8px; font-size: 0.82rem; }
.timetables .times :global(td:is(:nth-child(2), :nth-last-child(3))) { font-weight: 700; }
.timetables .times :global(td:nth-last-child(-n + 2)) { font-style: italic; }
.timetables .times :global(th:nth-last-child(-n + 2)) { min-width: 5.5em; white-space: normal; }

@media screen {
  .sheet:not(.chosen) { display: none; }
  .times { max-height: 430px; }
  .bus-days .times :global(tbody tr > :first-child) { min-width: 9em; white-space: normal; }
}

/* On a phone, the time in "Off until 15:15" would otherwise be scrolled out of sight. */
@media screen and (max-width: 720px) {
  .bus-days .times :global(td:last-child) { white-space: normal; }
}

@media print {
  .panel { display: block; padding: 0; border: 0; background: none; }
  .panel > header { display: none; }

  /* A browser repeats a table's header on each sheet of paper that the table runs on to. So the
     title and note are the header of an outer table, whose one cell holds the real one. */
  .sheet { display: table; width: 100%; break-after: page; }
  .sheet hgroup { display: table-header-group; break-inside: avoid; }
  .bus-days .sheet:last-child { break-after: auto; }
  .sheet h3 { font-size: 18pt; }
  .times :global(:is(th, td)) { padding: 3pt 4pt; font-size: 9pt; }
}
