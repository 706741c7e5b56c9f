.way { padding: 0; font-size: 0.95rem; line-height: 1.25; }
button { justify-content: start; width: 100%; padding-inline: 16px; border-radius: 10px; color: var(--plum); font-weight: bold; }
button :global(svg:last-child) { margin-left: auto; }

/* It scrolls by itself, so that any day can be read with the map still in view. */
.way-days { max-height: 45dvh; padding: 6px 16px 12px; border-radius: 10px; overflow-y: auto; }
p { color: #6b5d4b; font-size: 0.85rem; font-style: italic; }
h3 { margin-top: 10px; font-size: 1.02rem; }
li { display: grid; grid-template-columns: 4em 1fr; margin: 3px 0 0; }
li b { color: var(--plum); font-weight: normal; }
