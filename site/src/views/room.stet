// The scenery behind the stairs.
import ../rules/grapes { Weather }

pub view Room(weather: Weather) {
  <defs>
    <pattern id="bricks" width="96" height="56" patternUnits="userSpaceOnUse">
      <path class="brick" d="M2 2h92v24h-92z M-46 30h92v24h-92z M50 30h92v24h-92z"/>
    </pattern>
    <radialGradient id="glow" cx="0.72" cy="0.3" r="0.85">
      <stop offset="0" stop-color="#5e3f26"/>
      <stop offset="0.55" stop-color="#33211a"/>
      <stop offset="1" stop-color="#1a110e"/>
    </radialGradient>
    <linearGradient id="beam" x1="0.8" y1="0" x2="0.3" y2="1">
      <stop offset="0" stop-color="#ffe2a0" stop-opacity="0.3"/>
      <stop offset="1" stop-color="#ffe2a0" stop-opacity="0"/>
    </linearGradient>
    <clipPath id="pane"><path d="M0 140V60a60 60 0 0 1 120 0v80z"/></clipPath>
  </defs>
  <g class="weather-{weather.name}" aria-hidden="true">
    <rect width="1000" height="500" fill="url(#glow)"/>
    <rect width="1000" height="500" fill="url(#bricks)"/>
    <path class="beam" d="M850 56 L960 168 L760 500 H330 Z" fill="url(#beam)"/>
    <Casement/>
  </g>
}

view Casement() {
  <g transform="translate(840 28)">
    <g clip-path="url(#pane)">
      <rect class="sky" width="120" height="140"/>
      <circle class="sun" cx="84" cy="50" r="15"/>
      <path class="cloud" d="M8 54a12 12 0 0 1 14-16a17 17 0 0 1 32-2a11 11 0 0 1 6 18z"/>
      <path fill="#7f8a6a" d="M0 96Q30 76 62 92T120 84V140H0z"/>
      <path fill="#33452c" d="M22 102q-5-14 2-32q7 18 2 32z M33 104q-4-10 2-24q6 14 2 24z"/>
      <path fill="#8a8437" d="M0 104Q50 96 120 114V140H0z"/>
      <path
        class="vines"
        d="M14 106L-6 140M38 106L26 140M62 108V140M84 112L98 140M104 114L130 140"
      />
      <path class="rain" d="M30 0L0 120M54 0L22 130M78 0L46 130M102 0L70 130M126 0L94 130"/>
    </g>
    <path class="bars" d="M60 0V140M0 70H120"/>
    <path class="frame" d="M0 140V60a60 60 0 0 1 120 0v80z"/>
    <rect fill="#7a6450" x="-12" y="138" width="144" height="10" rx="2"/>
  </g>
}
