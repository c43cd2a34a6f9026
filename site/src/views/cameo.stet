// The family's portraits, which are cut from black paper.
import ../rules/family { Keeper }

const profile = "M-25 46Q-22 29-9 24Q-6 16-10 9Q-20 0-18-14Q-14-30 2-29Q15-28 17-15L16-10L22 0L17 2L18 6L16 7L17 9Q17 16 11 16L6 16L6 24Q20 31 23 46Z"

table hair(keeper: Keeper) -> Literal {
  :elvira => "M17-20Q18-34 2-34A10 10 0 1 0-16-26Q-27-14-16 3Z M-9 20H8V26H-10Z"
  :tullio => "M28-18L17-24Q20-33 2-35Q-20-35-21-17Z M14 2Q22 2 21 7Q15 7 12 5Z"
  :marisa => "M15-19Q24-28 12-34Q-20-40-22-12Q-22-2-27 5Q-29 19-12 17L0 0Z"
  :dario  => "M15-20Q23-30 10-34Q-21-38-22-12Q-22 2-14 10Z M17 4Q23 22 10 23Q2 20 0 8Z"
  :chiara => "M18-17Q17-34-2-33Q-14-33-18-24Q-33-30-33-10Q-32 6-27 17Q-21 4-22-16L-14 4Z"
}

pub view Cameo(keeper: Keeper) {
  <svg viewBox="-48 -58 96 116" aria-hidden="true">
    <ellipse rx="43" ry="52" fill="#f0e0bd"/>
    <path d={profile} fill="#2a1a14"/>
    <path d={hair(keeper)} fill="#2a1a14"/>
    <ellipse rx="43" ry="50" fill="none" stroke="#a87c2c" stroke-width="9"/>
    <ellipse
      rx="43"
      ry="50"
      fill="none"
      stroke="#f0cf7e"
      stroke-width="3"
      stroke-dasharray="0 6"
      stroke-linecap="round"
    />
  </svg>
}
