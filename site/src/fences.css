path { fill: none; stroke: var(--timber); }

.cloth { stroke: var(--pigment); stroke-width: 2.2; stroke-opacity: 0.8; }
.stakes { stroke-width: 3; }
.rails { stroke-width: 1.5; }
.posts { stroke-width: 4; }
.gateposts { stroke-width: 6.5; }
