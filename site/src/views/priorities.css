.priorities { display: flex; flex-wrap: wrap; grid-column: 1 / -1; justify-content: space-between; gap: 0.25rem 0.4rem; font-size: 0.82rem; font-weight: 600; }
label, .promise { display: flex; align-items: center; gap: 0.4rem; font: inherit; }
.promise { justify-content: space-between; line-height: 1.15; }
.segmented { flex: none; }
.segmented button { flex: none; min-width: 2rem; padding-inline: 0.4rem; font-size: inherit; }
