.help { width: min(38rem, 100vw - 24px); max-width: none; border: 3px solid var(--ink); border-radius: 18px 10px 20px 12px; background: var(--paper); color: var(--ink) }
.help p { color: var(--ink) }
.help :global(dl) { display: grid; grid-template-columns: repeat(auto-fit, minmax(14rem, 1fr)); gap: 0 28px }
.help h2 { outline: none }
