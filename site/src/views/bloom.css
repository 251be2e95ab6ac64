.bloom { width: var(--bloom-width, 2.9rem); flex: none; overflow: visible; stroke-linejoin: round; stroke-linecap: round; }
.stalk { fill: none; stroke: #4c8a57; stroke-width: 2.2; }
.leaf { fill: #6aa86f; }
