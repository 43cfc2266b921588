/* Clearing the offers shortens the tab, and the browser may scroll back to its old place as new ones
   come, which would pass for the person's scrolling. This stops that in most cases. It can still
   happen in a short window, if the tab was scrolled only part of the way back: README.md has more. */
:global(.leaf:has(#offers:empty)) { overflow-anchor: none }
