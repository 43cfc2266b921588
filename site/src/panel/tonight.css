ol { position: relative; height: 100%; margin: 0; padding: 0; overflow-y: auto; list-style: none }
li { display: flex; margin: 0 }
.sight { display: grid; flex: 1; grid-template-columns: 44px 32px 1fr; align-items: center; gap: 8px; min-width: 0; padding: 0 6px; border-radius: 12px 6px; outline-offset: -2px; line-height: 1.2; text-align: left; white-space: nowrap }
.eraser { display: grid; flex: none; place-items: center; width: 44px; border-radius: 6px 12px; outline-offset: -2px; font-size: 18px }
.eraser:disabled { opacity: 0.35 }
button:hover:enabled { background: #f5ebd0 }
button[aria-current="true"] { background: var(--highlighter) }
.carded { box-shadow: inset 0 0 0 2.5px var(--ink) }
time { font-weight: 700; text-align: right }
small { display: block; color: var(--pencil); font-size: 12px; font-style: italic }
mark { padding: 0 5px; border-radius: 8px 4px 9px 5px; background: var(--wishful); color: #fffdf6; font-size: 11px; font-weight: 700 }
del { color: var(--pencil); text-decoration: line-through 1.5px var(--wishful) }
del :global(svg) { opacity: 0.4 }

/* On the narrowest phones, a change's words have to make room for its eraser. */
@media (max-width: 359px) {
  li:has(.eraser) span { font-size: 14px }
}
