.faults { animation: appear 0.6s }

.gap { fill: #fff2; stroke: #fff; stroke-width: 3; stroke-dasharray: 9 8 }

.mistake { fill: none; stroke: #d0122d; stroke-width: 7 }
.mistake .halo { stroke: #fff; stroke-width: 13 }

/* This nearly fills the gap between two rows, so that it's clear on a phone too. */
.slip { stroke: #d0122d; stroke-width: 12; stroke-linecap: round }
.slip .halo { stroke: #fff; stroke-width: 24 }

@keyframes appear { from { opacity: 0 } }
