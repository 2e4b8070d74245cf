.title {
  flex: none;
  order: -1;
  width: min(28rem, 58vw);
  padding: 1.5rem 2.25rem;
  display: flex;
  flex-direction: column;
  justify-content: safe center;
  gap: 1rem;
  overflow-y: auto;
  background: linear-gradient(#14162f, #25234a);
  box-shadow: 0 0 50px 10px rgb(16 17 40 / 0.55);
  z-index: 1;
}

.title > * { flex: none; margin: 0 }

h1 { font-size: 3rem; font-weight: 500; line-height: 1; letter-spacing: -0.01em }
h1 em { display: block; color: var(--honey) }

.pitch { color: var(--moon); line-height: 1.5 }

.nights { display: grid; gap: 2px; padding: 0; list-style: none }
.nights li { margin: 0 }

.nights button {
  display: flex;
  align-items: center;
  gap: 0.75rem;
  width: 100%;
  padding: 0.4rem 0.75rem;
  border-radius: 10px;
}

.nights button:hover { background: rgb(255 255 255 / 0.07) }
.nights button[aria-pressed="true"] { background: rgb(246 189 63 / 0.14); box-shadow: inset 0 0 0 1px var(--honey) }

.night-number { width: 1ch; color: var(--honey); font-family: var(--font-heading) }
.night-title { flex: 1; font: 1.15rem var(--font-heading); text-align: start }

.nights small { color: var(--moon) }

.stars { display: flex; gap: 2px; color: #686ca0 }
.stars .earned { color: var(--honey); fill: currentColor }

.set-out { min-height: 3rem; font-size: 1.1rem }

.how { display: grid; gap: 0.35rem; margin: 0; font-size: 0.875rem }
.how div { display: grid; grid-template-columns: 4rem 1fr }
.how dt { color: var(--honey); font-weight: 600 }
.how dd { margin: 0; color: var(--moon) }

@media (pointer: coarse) {
  .with-keys { display: none }
}

@media (max-width: 640px), (max-height: 600px) {
  .title { padding: 0.9rem 1.25rem; gap: 0.6rem }
  h1 { font-size: 1.7rem }
  h1 em { display: inline }
  .pitch { font-size: 0.8125rem; line-height: 1.4 }
  .nights button { padding-block: 0.25rem }
  .night-title { font-size: 1.05rem }
  .set-out { min-height: 2.6rem }
}

@media (orientation: portrait) {
  .title { order: 0; width: auto; max-height: 77% }
}

/* A phone on its side has no room for the pitch. */
@media (max-height: 460px) {
  .pitch { display: none }
  .nights { gap: 0 }
}
