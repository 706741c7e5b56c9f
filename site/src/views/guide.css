.guide { display: grid; gap: 12px; padding-top: 12px; font-size: 0.97rem; line-height: 1.3; }
header { display: flex; align-items: center; gap: 12px; font-size: 1.12rem; font-style: italic; }
ul { display: grid; gap: 6px; padding-block: 10px; border-block: 1px solid var(--rule); }
li { margin: 0; }
li b { color: var(--plum); }
