.weeks { width: 58rem; max-width: 96vw; background: var(--paper); }
header { display: flex; align-items: center; justify-content: space-between; gap: 12px; }
h2 { font-size: 1.45rem; font-style: italic; }
p { color: #6b5d4b; }

ol { display: grid; grid-template-columns: repeat(auto-fill, minmax(8.25rem, 1fr)); gap: 6px; margin-top: 12px; }
li { display: grid; margin: 0; }
a { display: grid; align-content: start; padding: 7px 10px; border: 1px solid var(--rule); border-radius: 8px; color: var(--ink); line-height: 1.3; text-decoration: none; }
a:hover { background: #ead9ac; }
a[aria-current="page"] { border-color: var(--plum); box-shadow: inset 0 0 0 1px var(--plum); }
.won { background: #f3e2ae; }
span { font-size: 0.9rem; }
small { color: var(--plum); font-size: 0.8rem; font-style: italic; }
