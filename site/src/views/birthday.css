.barn { width: 100%; border-radius: 10px; }
.finale { display: grid; align-items: center; min-height: 110px; font-size: 1.25rem; }

.summing-up { display: flex; flex-direction: column; gap: 10px; }
footer { display: grid; gap: 6px; margin-top: auto; }
h2 { font-size: 2rem; font-style: italic; }
h3 { font-size: 1rem; }
li { margin: 0; padding: 8px 0; border-top: 1px solid var(--rule); }
.hers { color: var(--plum); font-style: italic; }
