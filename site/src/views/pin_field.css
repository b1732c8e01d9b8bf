.pin-field { display: grid; gap: 0.3rem; margin: 0.15rem 0 0 }
input { width: 100%; min-width: 0; min-height: 1.9rem; margin: 0; padding-block: 0 }
p { margin: 0; color: var(--destructive); font-size: 0.78rem }

/* A phone zooms in on a field whose text is small. */
@media (pointer: fine) { input { font-size: 0.8rem } }
