.masthead {
  display: flex;
  flex-wrap: wrap;
  align-items: center;
  gap: 0.2rem 1.25rem;
  padding: 0.75rem max(1.25rem, 50vw - 50rem) 1rem;
  background:
    repeating-linear-gradient(90deg, var(--road-paint) 0 36px, transparent 0 60px) 0 calc(100% - 4px) / 100% 3px no-repeat,
    var(--asphalt);
  color: #fff;
}
.masthead h1 { color: inherit; font-size: 1.5rem; font-weight: 800; letter-spacing: -0.01em; }
.masthead p { flex: 1 1 20rem; color: #d0d2d4; }

.tools { display: flex; gap: 0.2rem; }
.tools button { background: transparent; color: inherit; }
.tools button:hover { background: #ffffff22; }
