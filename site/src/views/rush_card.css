.rush-card { grid-column: 1 / -1; }

/* The columns line up with those of the cards above. */
.rush-times { display: grid; grid-template-columns: repeat(4, 1fr); gap: 10px 46px; }

@media (max-width: 1250px) {
  .rush-times { grid-template-columns: 1fr 1fr; }
}

@media (max-width: 720px) {
  .rush-times { grid-template-columns: 1fr; }
}
