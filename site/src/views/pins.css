.pin { position: absolute; display: flex; translate: -50% -50%; white-space: nowrap; }

.notes { display: grid; justify-items: center; gap: 1px; }

.note {
  display: flex;
  align-items: center;
  gap: 0.25em;
  padding: 0.1em 0.5em;
  border-radius: 1em;
  background: #33261ccc;
  color: #fff;
  font-size: max(8px, 1.45cqw);
  line-height: 1.4;
}

.note :global(svg) { width: 1.1em; height: 1.1em; }
.sheep { background: #fffaf0; color: var(--ink); font-weight: bold; }
.weather { position: absolute; top: 0.5em; left: 0.5em; font-size: max(10px, 1.8cqw); }
