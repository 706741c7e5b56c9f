.village { container-type: inline-size; }

.map {
  position: relative;
  aspect-ratio: 1000 / 680;
  container-type: inline-size;
  overflow: hidden;
  border-radius: 10px;
}

.layer { position: absolute; inset: 0; width: 100%; height: 100%; }
.scenery { transition: filter 1.2s; }
.dusk { filter: sepia(0.45) saturate(0.8) brightness(0.88); }

.yard { width: 7cqw; height: 7cqw; min-height: 0; padding: 0; border-radius: 50%; background: none; }
.yard::before { content: ""; position: absolute; inset: -2.5cqw; border-radius: 50%; }
.yard.next { border: max(2px, 0.35cqw) dashed var(--plum); box-shadow: 0 0 1.4cqw 0.4cqw #fff8d6; }
.yard.next:hover { border-style: solid; background: #fff8d699; }

.sign {
  display: flex;
  align-items: center;
  gap: 0.2em;
  padding: 0.15em 0.45em;
  border: 1px solid #8a7350;
  border-radius: 0.35em;
  background: var(--paper);
  box-shadow: 0 1px 3px #0004;
  font: bold max(9px, 1.55cqw) / 1.5 var(--font-heading);
}

.sign span { display: flex; }
.sign .shut { opacity: 0.35; }

/* Under a large map the row is tight, so that the controls below it stay in the window. */
.switches { display: flex; flex-wrap: wrap; justify-content: end; gap: 8px 24px; margin-block: 4px -6px; line-height: 1; }
.switches label { display: flex; align-items: center; gap: 8px; color: var(--paper); }
.switches input { outline-color: var(--paper); }
.switches .names-switch { display: none; }

@container (width < 560px) {
  .switches { margin-block: 8px 0; }
  .switches .names-switch { display: flex; }
  .village:not(.by-name) .names, .by-name .notices { display: none; }
  .sign span { font-size: 6px; }
}
