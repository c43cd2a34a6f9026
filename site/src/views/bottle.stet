import ../rules/batches { Batch }
import ../rules/calendar
import ../rules/grading { Seal }
import ../rules/vinegar { Harvest, Vinegar }
import ./band { Band }
import ./layers

const outline = "M-7-132H7V-112Q7-107 16-105Q27-103 27-94V-5Q27 0 22 0H-22Q-27 0-27-5V-94Q-27-103-16-105Q-7-107-7-112Z"

// The vinegar fills the part that has straight sides, so each layer's height is its share.
const base = 5.0
const depth = 90.0

pub view BottleDefs() {
  <linearGradient id="bottle-shine">
    <stop offset="0" stop-color="#000" stop-opacity="0.35"/>
    <stop offset="0.6" stop-color="#fff" stop-opacity="0"/>
    <stop offset="0.8" stop-color="#fff" stop-opacity="0.28"/>
    <stop offset="1" stop-color="#fff" stop-opacity="0"/>
  </linearGradient>
}

// A bottle that stands on the origin. `now` is the harvest of the year in which it was filled.
pub view Bottle(contents: Vinegar, now: Harvest, seal: Seal) {
  <g class="bottle seal-{seal.name}">
    <path class="glass" d={outline}/>
    for layer in layers.layers_of(contents, now).reversed() {
      height = layer.level * depth
      <Band
        color={layer.color}
        harvest={layer.harvest}
        x="-23"
        y={-base - height}
        width="46"
        height={height}
      />
    }
    <path d={outline} fill="url(#bottle-shine)"/>
    <path class="wax" d="M-10-139q0-4 4-4h12q4 0 4 4v15q-3 4-5 0q-2 10-5 1q-5 4-10-1z"/>
  </g>
}

// One of a batch's bottles, as a picture on a button. The button's own style sheet gives its size.
pub view SmallBottle(batch: Batch) {
  <svg viewBox="-30 -146 60 147" aria-hidden="true">
    <Bottle
      contents={batch.contents}
      now={calendar.harvest_of(batch.year)}
      seal={batch.tasting.seal()}
    />
  </svg>
}
