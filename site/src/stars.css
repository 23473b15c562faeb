.stars { display: inline-flex; justify-content: center; color: #cdb88d }
.stars > span { display: flex }
.won { color: #c47f0a }
.won :global(svg) { fill: #f6b72e }

.award { gap: 0.3rem; font-size: 3rem }
.award .won { animation: award 0.5s backwards cubic-bezier(0.3, 1.8, 0.6, 1) }
.award .won:nth-child(2) { animation-delay: 0.18s }
.award .won:nth-child(3) { animation-delay: 0.36s }

@keyframes award { from { scale: 0; rotate: -50deg } }
