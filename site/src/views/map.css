.map { position: relative; aspect-ratio: 1000 / 680; }
canvas { position: absolute; inset: 0; width: 100%; height: 100%; }
