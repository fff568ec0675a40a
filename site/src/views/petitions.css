ol { display: grid; gap: 0.4rem; margin: 0; padding: 0; list-style: none; }

.petition, .nobody { padding: 0.5rem 0.6rem; border-radius: 6px; background: var(--paper); font-size: 0.82rem; line-height: 1.35; }
.nobody { color: var(--muted-foreground); }

.petition { display: grid; grid-template-columns: auto 1fr auto; gap: 0.1rem 0.5rem; margin: 0; }
.granted { background: color-mix(in srgb, var(--road-paint) 22%, var(--panel)); }

.pin {
  grid-row: 1 / 4;
  align-self: start;
  width: 1.25rem;
  border-radius: 5px;
  background: var(--road-paint);
  color: var(--asphalt);
  font-weight: 700;
  text-align: center;
}
.who, q { grid-column: 2 / -1; }
q { font-family: Georgia, serif; font-size: 0.95rem; font-style: italic; }
.prospect { align-self: center; color: var(--muted-foreground); }
.link { color: inherit; font-size: inherit; font-weight: 700; }
.small { align-self: end; border: 1px solid var(--input); background: var(--panel); }
