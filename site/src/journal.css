.journal {
  position: absolute;
  inset: 0;
  display: grid;
  grid-template: minmax(0, 1fr) / minmax(0, 1fr) 21.5rem;
  background: #dccca9;
  color: #3a2e27;
  animation: unfold 0.6s ease-out;
}

@keyframes unfold { from { opacity: 0 } }

.sheet { min-height: 0; padding: 1rem }
.sheet :global(.zoomable-frame) { background: none }
.sheet canvas { background: #f6edd8 }

.notes {
  display: flex;
  flex-direction: column;
  justify-content: safe center;
  gap: 1rem;
  padding: 1.25rem 1.5rem;
  overflow-y: auto;
  background: #fbf5e6;
}

.notes > * { flex: none; margin: 0 }

hgroup p, h2 { margin: 0; color: #75604e; font: 600 0.75rem var(--font-sans); letter-spacing: 0.06em; text-transform: uppercase }
h1 { margin: 0.2rem 0 0; font-size: 1.9rem; font-weight: 500; line-height: 1.1; outline: none }

ul { padding: 0; list-style: none }
li { margin: 0 }

.key { display: none; grid-template-columns: 1fr 1fr; gap: 0.15rem 0.5rem; font-size: 0.8125rem }
.key li { display: flex; align-items: center; gap: 0.3rem; white-space: nowrap }
.key canvas { flex: none; width: 1.875rem; height: auto }

.stars { display: grid; gap: 0.3rem }
.stars li { display: flex; align-items: center; gap: 0.6rem }
.stars span { display: flex; color: #9c8a70; font-size: 1.3rem }
.stars .earned span { color: #9a6a06 }
.stars .earned :global(svg) { fill: var(--honey) }

.actions { display: grid; grid-template-columns: repeat(3, 1fr); gap: 0.4rem }
.actions button { padding-inline: 0 }
.actions .primary { grid-column: 1 / -1; min-height: 2.6rem }
.actions button:not(.primary) { background: #ece0c6; color: inherit }

.walkers { margin: 0.4rem -0.5rem 0 }

.walkers button {
  display: grid;
  grid-template-columns: 1.4rem 1fr;
  align-items: center;
  gap: 0;
  width: 100%;
  padding: 0.25rem 0.5rem;
  border-radius: 8px;
  line-height: 1.3;
  text-align: start;
}

.walkers button::before { content: ""; grid-row: span 2; width: 12px; height: 12px; border-radius: 50%; background: var(--track) }
.walkers button:hover, .walkers button[aria-pressed="true"] { background: #ece0c6 }
.walkers button[aria-pressed="true"] { box-shadow: inset 0 0 0 1px var(--track) }
.walkers small { color: #75604e }

@media (max-aspect-ratio: 1/1), (max-width: 1100px), (max-height: 520px) {
  .key { display: grid }
}

@media (max-aspect-ratio: 1/1) {
  .journal { grid-template: min(64vw + 6rem, 55%) minmax(0, 1fr) / minmax(0, 1fr) }
  .sheet { padding: 0.5rem }
  .notes { justify-content: start }
}
