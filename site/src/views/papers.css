.papers { grid-area: papers; padding: 0.5rem min(1.25rem, 3vw) 1.25rem; }
.stack { margin-top: 1rem; }
