import ../following
import ../rules/cask { Cask }
import ../rules/vinegar { Harvest }
import ./band { Band }
import ./layers

const inner_radius = 82.0

// The shapes that every barrel uses, to be drawn once.
pub view BarrelDefs() {
  <clipPath id="barrel-inside"><circle r={inner_radius}/></clipPath>
  <radialGradient id="barrel-shade" cx="0.62" cy="0.34" r="0.72">
    <stop offset="0" stop-color="#fff" stop-opacity="0.16"/>
    <stop offset="0.6" stop-color="#000" stop-opacity="0"/>
    <stop offset="1" stop-color="#000" stop-opacity="0.4"/>
  </radialGradient>
}

fn top_of(layer: layers.Layer, cask: Cask) -> F64 {
  depth = layers.depth_in_circle(layer.level * F64(cask.volume()) / F64(cask.capacity()))
  (inner_radius * (1.0 - 2.0 * depth) * 10.0).round() / 10.0
}

// A cask seen from its end, with the head cut away. It has a radius of 100 around the origin.
pub view Barrel(cask: Cask, now: Harvest) {
  live sheets = layers.layers_of(cask.contents, now)

  <g class="barrel wood-{cask.wood.name}">
    <path class="cradle" d="M-84 106 L-70 58 H70 L84 106 Z"/>
    <rect class="bung" x="-11" y="-110" width="22" height="16" rx="3"/>
    <circle class="hoop" r="100"/>
    <circle class="staves" r="96"/>
    <circle class="joints" r="89" pathLength="240"/>
    <circle class="hollow" r={inner_radius}/>
    <g clip-path="url(#barrel-inside)">
      // Each layer is a sheet that slides up and down behind the older ones.
      for layer in @sheets.reversed() {
        <Band
          color={layer.color}
          harvest={layer.harvest}
          x="-82"
          width="164"
          height="166"
          style.transform="translateY({top_of(layer, cask)}px)"
        />
      }

      // This line keeps the last few milliliters of a followed harvest in sight.
      if @sheets.first_where(layer => following.harvest == layer.harvest) is some(followed) {
        <path
          class="trace"
          d="M-82 0H82"
          style.transform="translateY({min(top_of(followed, cask), 78.0)}px)"
        />
      }
    </g>
    // A quarter of the circle's area is under this line.
    <path class="tap-line" d="M-75 33 H75"/>
    <circle r="96" fill="url(#barrel-shade)"/>
  </g>
}
