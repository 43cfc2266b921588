header { grid-area: masthead; display: flex; flex-wrap: wrap; align-items: center; gap: 4px 22px }
h1 { margin: 0; font-size: 34px }
p { flex: 1 1 16rem; max-width: 27rem; margin: 0; color: var(--pencil); font-style: italic; line-height: 1.3 }
.tools { display: flex; gap: 8px; margin-left: auto }
