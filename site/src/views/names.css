.lane-name {
  padding-inline: 0.15em;
  border-radius: 0.5em;
  background: #cfdba8;
  font: italic max(10px, 1.4cqw) / 1 var(--font-heading);
}
