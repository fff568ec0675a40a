.map-key { grid-area: key; display: flex; flex-wrap: wrap; align-items: center; justify-content: space-between; gap: 0.4rem 1rem; }
.segmented button { font-size: 0.85rem; }

ul { display: flex; flex-wrap: wrap; gap: 0.2rem 0.8rem; margin: 0; padding: 0; list-style: none; font-size: 0.8rem; }
li { display: flex; align-items: center; gap: 0.25rem; margin: 0; }
svg { width: 1.15rem; height: 1.15rem; }
.grade::before { content: ""; width: 1rem; height: 0.5rem; border-radius: 1rem; background: var(--grade); }
