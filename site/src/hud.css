/* Only the buttons take the pointer, so the ground can be pressed through everything else. */
.hud {
  position: absolute;
  inset: 0;
  display: grid;
  grid-template: "family tally buttons" auto ". . ." 1fr "minimap news rumble" auto / 1fr auto 1fr;
  gap: 0.5rem;
  padding: 0.875rem;
  pointer-events: none;
  user-select: none;
  -webkit-user-select: none;
  box-shadow: inset 0 0 140px rgb(14 14 44 / 0.55);
}

.hud button { pointer-events: auto }

.panel { margin: 0; border-radius: 14px; background: var(--night-glass) }

.family { grid-area: family; place-self: start; min-width: 11.5rem; padding: 0.6rem 0.9rem }
.family h1 { margin: 0 0 0.3rem; color: var(--honey); font-size: 1.1rem; font-weight: 500 }
.family ul { margin: 0; padding: 0; list-style: none; font-size: 0.8125rem }
.family li { display: flex; align-items: center; gap: 0.5rem; margin: 0; color: var(--moon) }
.family b { flex: 1; color: #fff; font-weight: 500 }
.family li::before { content: ""; width: 10px; height: 10px; border-radius: 50%; background: currentColor }
.family .calf::before { scale: 0.65 }
.family .is-tempted { color: #9fe06a }
.family .is-startled, .family .is-sheltering { color: #ff8a66 }
.family .is-drinking, .family .is-rumbling { color: #7cc4ff }

.tally { grid-area: tally; place-self: start center; display: flex; gap: 1.5rem; padding: 0.5rem 1.25rem; text-align: center }
.tally dt { color: var(--moon); font-size: 0.75rem; font-weight: 400; white-space: nowrap }
.tally dd { margin: 0; font: 1.5rem/1.2 var(--font-heading); font-variant-numeric: lining-nums tabular-nums }
.spoiled dd { color: #ff8a66 }

.buttons { grid-area: buttons; place-self: start end; display: flex; gap: 0.4rem }
.buttons button { width: 2.75rem; height: 2.75rem; border: 0; background: var(--night-glass) }

.minimap { grid-area: minimap; place-self: end start; width: 13.75rem; height: auto; border: 3px solid var(--night-glass); border-radius: 12px }

/* The view keeps Zuri out of this box. It holds its size while there's no news, or each message
   would move the ground under a finger that's steering. */
.news { grid-area: news; place-self: end center; display: grid; place-items: end center; width: min(30rem, 42vw); min-height: 6rem; text-align: center }
.news p { padding: 0.65rem 1.1rem; font: 1.1rem/1.35 var(--font-heading) }
.news b { display: block; color: var(--honey); font-weight: 500 }

/* The skip button sits on top of the rumble button, so it stays put as the news comes and goes. */
.thumb-buttons { grid-area: rumble; place-self: end; display: grid; gap: 0.875rem; width: min-content }

.skip { height: 3.25rem; padding: 0 0.6rem; font-weight: 600; line-height: 1.2; white-space: normal; text-wrap: balance }

.rumble {
  display: grid;
  place-content: center;
  justify-items: center;
  gap: 0.2rem;
  width: 6.25rem;
  height: 6.25rem;
  border-radius: 50%;
  background: color-mix(in srgb, #3d7fc0 calc(var(--hush) * 100%), var(--night-glass));
  box-shadow: 0 0 0 calc(2px + var(--hush) * 8px) rgb(124 196 255 / 0.55);
  font-weight: 600;
  touch-action: none;
}

@media (max-width: 760px) {
  .hud {
    grid-template: "tally buttons" auto "family family" auto ". ." 1fr "news news" auto "minimap rumble" auto / 1fr auto;
    padding: 0.5rem;
  }

  .tally { justify-self: start; gap: 0.8rem; padding: 0.35rem 0.75rem }
  .tally div { align-self: end }
  .tally dt { font-size: 0.6875rem; white-space: normal }
  .tally dd { font-size: 1.2rem }
  .news { width: 100% }

  /* The skip button pushes the news up, which would push the view up with it. */
  .hud:has(.skip) .news { min-height: 0 }
}

/* A phone on its side has no room for the news to have a row of its own. */
@media (max-width: 760px) and (orientation: landscape) {
  .hud { grid-template: "tally tally buttons" auto "family family family" auto ". . ." 1fr "minimap news rumble" auto / auto 1fr auto }
}

/* On a small screen the family is a row of dots, whose words are left for screen readers. */
@media (max-width: 760px), (max-height: 520px) {
  .family { display: flex; align-items: center; gap: 0.75rem; min-width: 0; padding: 0.3rem 0.75rem }
  .family h1 { margin: 0; font-size: 0.95rem }
  .family ul { display: flex; flex-direction: row-reverse; gap: 2px }
  .family li { gap: 0 }
  .family b, .family span { position: absolute; clip-path: inset(50%) }
  .minimap { width: 9.5rem }
  .news p { padding: 0.45rem 0.8rem; font-size: 0.95rem }
  .rumble { width: 5.5rem; height: 5.5rem }
}

/* With a browser's bars on a small phone on its side, this leaves room for Zuri between the rows. */
@media (max-height: 300px) {
  .hud { gap: 0.25rem; padding: 0.25rem }
  .family { padding-block: 0.1rem }
  .tally { padding-block: 0.15rem }
  .minimap { width: min(9.5rem, 20vw) }
  .news { min-height: 4.5rem }
  .news p { padding: 0.25rem 0.5rem; font-size: 0.8125rem; line-height: 1.2 }
  .thumb-buttons { gap: 0.25rem }
  .skip { height: 2.75rem; padding: 0 0.25rem; font-size: 0.8125rem }
  .rumble { width: 4.5rem; height: 4.5rem }
}
