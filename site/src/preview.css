/* It lies over the title, so that nothing moves as it comes and goes, and stays as the page scrolls. */
section { position: sticky; top: 4px; z-index: 1; grid-area: 1 / 1 / -1 / 2; align-self: start; display: flex; align-items: center; gap: 2px 14px; min-height: 46px; padding: 2px 8px 2px 12px; border: 3px dashed var(--wishful); border-radius: 18px 10px 20px 12px; background: var(--wishful-paper) }
h2 { flex: none; margin: 0; color: var(--wishful); font-size: 24px }
p { flex: 1; margin: 0; font-style: italic; line-height: 1.2 }
div { display: flex; gap: 8px }

/* Here it would cover the buttons by the title, so it goes to the window's foot. */
@media (max-width: 1049px) {
  section { position: fixed; inset: auto 6px 6px; grid-area: auto }
}

@media (max-width: 731px) {
  section { flex-wrap: wrap; justify-content: space-between; column-gap: 4px; padding: 6px 8px }
  h2 { flex: 1; width: 0; font-size: 20px }
  p { order: 1; flex-basis: 100%; font-size: 13px }
  div { gap: 4px }
}
