.viewport {
  grid-area: view;
  position: relative;
  overflow: clip;
  border-radius: 12px;
  background: radial-gradient(120% 110% at 50% 20%, #39424d, #1a1e24);
  user-select: none;
}

.scene { display: block; width: 100%; touch-action: none; cursor: grab; outline-offset: -2px }
.scene:active { cursor: grabbing }

.over { position: absolute; translate: -50% -50%; display: flex; white-space: nowrap; pointer-events: none }

.view-buttons { position: absolute; right: 8px; bottom: 8px; display: flex; gap: 4px }
.view-buttons button { background: #14171bcc; border-color: transparent }

/* On a phone, the picture stays in sight while the controls scroll under it. */
@media (max-width: 600px) and (min-height: 600px) {
  .viewport { position: sticky; top: 0; z-index: 2; box-shadow: 0 4px 12px #0008 }

  /* A control that gets the focus is scrolled to below it, unless it's one of the picture's own.
     The picture is 0.54 as high as it's wide, and is a little narrower than the window. */
  :global(:root:not(:has(.viewport :focus))) { scroll-padding-top: 54vw }

  /* The table of bends takes the focus too, so it has to fit there. Chromium stops a little short of
     its foot unless it has a margin. */
  :global(.tool .data-table) { max-height: calc(100dvh - 54vw - 3rem); scroll-margin-bottom: 3rem }
}
