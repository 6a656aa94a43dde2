.meadow { display: grid; grid-template-rows: auto 1fr auto; justify-items: center; gap: 0.5rem; padding: 1.25rem; border-radius: calc(var(--radius) * 1.5); background: var(--meadow) }
.speech { position: relative; display: grid; align-content: center; width: 100%; min-height: 6.5rem; padding: 0.75rem 1.1rem; border-radius: 1.25rem; background: var(--card); font-size: 1.1rem; text-align: center; scroll-margin-top: 5rem }
.speech::after { content: ""; position: absolute; top: 100%; left: calc(50% - 0.7rem); border: 0.7rem solid transparent; border-top-color: var(--card) }
.portrait { align-self: end; width: min(100%, 17rem) }
.caption { display: grid; justify-items: center; gap: 0.4rem; width: 100% }
h1 { overflow-wrap: anywhere }

@media (max-width: 52rem) {
  .meadow { grid-template: auto auto / 7rem 1fr; padding: 0.9rem; background: light-dark(#ece9ff, #2b264a) }
  .portrait { grid-area: 1 / 1; align-self: center }
  .speech { font-size: 0.95rem; text-align: start; padding-inline: 0.8rem }
  .speech::after { top: calc(50% - 0.7rem); left: -1.4rem; border-color: transparent var(--card) transparent transparent }
  .caption { grid-column: 1 / -1 }
  h1 { font-size: 1.25rem }
}
