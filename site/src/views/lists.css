.lists { padding-top: 4px; font-size: 0.95rem; line-height: 1.25; }
.lists :global([role="tabpanel"]) { margin: 0; padding: 0; }

.group { margin-top: 10px; padding-left: 10px; border-left: 3px solid var(--rule); }
header { display: flex; align-items: baseline; justify-content: space-between; }
h3 { font-size: 1.02rem; }
p { color: #6b5d4b; font-size: 0.85rem; font-style: italic; }
.footnote { margin-top: 12px; }
.theory-status { font-size: 0.85rem; font-weight: bold; }
.struck { text-decoration: line-through; opacity: 0.6; }

li { display: flex; align-items: center; gap: 6px; margin: 2px 0 0; }
small { color: #5c4f3f; font-size: 0.85rem; }
.where { margin-left: auto; text-align: right; }
mark { padding: 0 4px; border: 1px solid; background: none; color: #b3261e; font-size: 0.75rem; rotate: -4deg; }

.forecast { margin-top: 10px; }
.forecast select { width: auto; }
