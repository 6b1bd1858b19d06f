@import "stet/look";

@palette { color: #f2b866; gray: cool }

:root { --gold: #f2b866; }

html, body { height: 100%; margin: 0; overflow: hidden; background: #03040c; }
main > canvas { position: fixed; inset: 0; width: 100%; height: 100%; touch-action: none; cursor: crosshair; }

.title { position: fixed; top: 1.3rem; left: 1.5rem; max-width: 17rem; pointer-events: none; }
.title h1 { margin: 0; font: 1.5rem/1.3 Georgia, serif; white-space: nowrap; }
.title p { margin: 0.2rem 0 0; color: #fffb; font-size: 0.85rem; }

.no-gpu { position: fixed; inset: 45% 1rem auto; text-align: center; }

@media (max-width: 640px) {
  .title { top: 0.9rem; left: 1rem; }
  .title h1 { font-size: 1.25rem; }
  .title p { display: none; }
}

/* On a phone held sideways, the panels stand beside the square that the moon turns in. */
@media (max-height: 480px) and (min-aspect-ratio: 5/3) {
  :root { --side-width: clamp(8.5rem, 50vw - 50vh - 0.25rem, 14rem); }
  .title { display: none; }
}
