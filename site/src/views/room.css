.brick { fill: #ffd9a808 }
.frame { fill: none; stroke: #66503d; stroke-width: 9 }
.bars { stroke: #2b1c13; stroke-width: 3 }
.vines { stroke: #4a5a25; stroke-width: 6; stroke-dasharray: 1 7; stroke-linecap: round }

.sky { fill: var(--sky); transition: fill 1s }
.sun { fill: #fff6cf; opacity: var(--sun); transition: opacity 1s }
.beam { opacity: calc(0.25 + 0.75 * var(--sun)); transition: opacity 1s }
.cloud { fill: var(--cloud); transition: fill 1s }
.rain { stroke: none; stroke-linecap: round }

.weather-golden { --sky: #f6c866; --sun: 1; --cloud: #fff0 }
.weather-fair { --sky: #a9cad8; --sun: 0.7; --cloud: #fff }
.weather-wet { --sky: #8493a0; --sun: 0; --cloud: #5f6c78 }
.weather-hail { --sky: #4a5064; --sun: 0; --cloud: #2c3040 }
.weather-wet .rain { stroke: #dce8f2; stroke-dasharray: 8 10 }
.weather-hail .rain { stroke: #fff; stroke-width: 3.5; stroke-dasharray: 0 15 }
