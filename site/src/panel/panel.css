/* The picture beside it sets its height. */
aside { grid-area: panel; display: flex; flex-direction: column; gap: 4px; contain: size }
aside :global([role="tablist"]) { flex: none; margin: 0 }
aside :global([role="tab"]) { padding-block: 2px; font-size: 20px }
.leaf { flex: 1; min-height: 0; margin: 0; padding: 0; overflow-y: auto }

@media (max-width: 1049px) {
  aside { height: 440px }
  aside:has(:global(#offers)) { height: 600px }
}
