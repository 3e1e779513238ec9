.replay { margin-bottom: 10px }
.controls { display: grid; grid-template-columns: auto minmax(0, 1fr) auto auto; align-items: center; gap: 12px }
input { width: 100% }

/* This leaves room for the reasons, so that the board doesn't jump at each step. */
.commentary { min-height: 4.2rem; margin-top: 6px }
