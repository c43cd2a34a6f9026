.pours { pointer-events: none }
text { text-anchor: middle }

.stream {
  fill: none;
  stroke: #e9a63f;
  stroke-linecap: round;
  stroke-dasharray: 2 10;
  opacity: 0.75;
}
.flow { fill: #f0c674; font-size: 14px; font-style: italic }
.tapped { fill: #fff; stroke: #1a100a; stroke-width: 4; paint-order: stroke; font-weight: 700 }
.count { fill: #f5e9d2; font-size: 20px }
.kettle { fill: #b4622d; stroke: #5c2c10; stroke-width: 2 }
.must { fill: #efe480; stroke: #d98a4c; stroke-width: 2.5 }
.vapor { fill: none; stroke: #fff3dc; stroke-width: 3; stroke-linecap: round; opacity: 0 }

.playing :is(.stream, .flow, .tapped) { opacity: 0.15; transition: opacity 0.2s }
.playing .current :is(.stream, .flow, .tapped) { opacity: 1 }
.current .stream { stroke: #ffc861; stroke-dasharray: 17 7; animation: run 0.16s linear 3 }
.current .vapor { animation: rise 0.48s ease-out }

@keyframes run { to { stroke-dashoffset: -24 } }
@keyframes rise { 30% { opacity: 0.6 } to { translate: 0 -22px } }

@media (max-width: 640px) {
  .flow, .tapped { font-size: 24px }
  .count { font-size: 30px }
}
