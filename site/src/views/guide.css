.guide { display: grid; gap: 8px; padding-top: 8px; font-size: 0.97rem; line-height: 1.3; }
header { display: flex; align-items: center; gap: 12px; font-size: 1.12rem; font-style: italic; }
ul { display: grid; gap: 4px; padding-block: 6px; border-block: 1px solid var(--rule); }
li { margin: 0; }
li b { color: var(--plum); }
