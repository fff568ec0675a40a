.slider { position: relative; display: grid; }
.slider input { width: 100%; margin: 0; pointer-events: none; }
.cover { position: absolute; inset: 0; cursor: pointer; touch-action: pan-y pinch-zoom; user-select: none; -webkit-tap-highlight-color: transparent; }
