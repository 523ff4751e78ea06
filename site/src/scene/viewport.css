.viewport {
  grid-area: view;
  position: relative;
  overflow: clip;
  border-radius: 12px;
  background: radial-gradient(120% 110% at 50% 20%, #39424d, #1a1e24);
  user-select: none;
}

.scene { display: block; width: 100%; touch-action: none; cursor: grab; outline-offset: -2px }
.scene:active { cursor: grabbing }

.over { position: absolute; translate: -50% -50%; display: flex; white-space: nowrap; pointer-events: none }

.view-buttons { position: absolute; right: 8px; bottom: 8px; display: flex; gap: 4px }
.view-buttons button { background: #14171bcc; border-color: transparent }

/* On a phone, the picture stays in sight while the controls scroll under it. */
@media (max-width: 600px) and (min-height: 600px) {
  .viewport { position: sticky; top: 0; z-index: 2; box-shadow: 0 4px 12px #0008 }
}
