.faults { animation: appear 0.6s }

.gap { fill: #fff2; stroke: #fff; stroke-width: 3; stroke-dasharray: 9 8 }

.mistake { fill: none; stroke: #d0122d; stroke-width: 7 }
.mistake .halo { stroke: #fff; stroke-width: 13 }

@keyframes appear { from { opacity: 0 } }
