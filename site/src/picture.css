.picture { position: relative; aspect-ratio: 4 / 3; background: var(--wall); border-radius: var(--radius) }
.picture > * {
  position: absolute; inset: 0; margin: auto; max-width: 78%; max-height: 78%;
  border: 4px solid #4a3423; box-shadow: 0 3px 8px #0004;
}

.close-up { height: min(28rem, 90vw); padding: 1rem; background: var(--wall); border-radius: var(--radius) }

.sketch { height: 70%; background: var(--paper); fill: var(--paint); fill-opacity: 0.28 }
.hue-1 { --paper: var(--tint-1); --paint: var(--ink-1) }
.hue-2 { --paper: var(--tint-2); --paint: var(--ink-2) }
.hue-3 { --paper: var(--tint-3); --paint: var(--ink-3) }
.hue-4 { --paper: var(--tint-4); --paint: var(--ink-4) }
.hue-5 { --paper: var(--tint-5); --paint: var(--ink-5) }
.hue-6 { --paper: var(--tint-6); --paint: var(--ink-6) }
