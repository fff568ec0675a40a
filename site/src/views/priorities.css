.priorities { display: flex; grid-column: 1 / -1; justify-content: space-between; gap: 0.4rem; font-size: 0.82rem; font-weight: 600; }
.promise { flex: none; }
label, .promise { display: grid; grid-template: auto 1fr / auto; align-items: center; justify-items: start; gap: 0.1rem; font: inherit; }
.segmented button { flex: none; min-width: 2rem; padding-inline: 0.4rem; font-size: inherit; }
