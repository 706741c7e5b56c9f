.handlebars { display: grid; gap: 6px; padding: 10px 16px; }
.line { display: flex; flex-wrap: wrap; align-items: center; gap: 4px 8px; }
.offers { min-height: 40px; }
.offers p { flex: 1 1 14rem; }
.offers :disabled { opacity: 0.65; }
.offers small { font-weight: normal; }

h2 { min-width: 9.5em; font-size: 1.3rem; }
progress { flex: 1 1 3rem; width: auto; }
[role="status"] { color: var(--plum); font-weight: bold; }
[aria-pressed="true"] { background: var(--plum); color: #fff; }

@media (width < 520px) {
  h2 { flex: 1; min-width: 0; font-size: 1.05rem; }
  progress { order: 1; flex-basis: 100%; }
}
