#viewer { scroll-margin-top: 4.5rem; outline: none }
.frame-field input { width: 5.5rem; font-variant-numeric: tabular-nums }
.moves { display: flex }
.position input { width: 14rem }
.scrubber { cursor: ew-resize; touch-action: pan-y; user-select: none }
.toolbar { align-items: center }
