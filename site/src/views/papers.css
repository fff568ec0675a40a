.papers { grid-column: 1 / -1; padding: 0.5rem 1.25rem 1.25rem; }
.stack { margin-top: 1rem; }
