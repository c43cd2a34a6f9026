// Vinegar is drawn as a layer for each harvest, with the oldest and darkest at the bottom.
import math { pi }
import ../rules/vinegar { Harvest, Ml, Vinegar }

pub data Shade { hue: Int, saturation: Int, lightness: Int }

// `level` is the fraction of the whole that is in this layer and those under it.
pub data Layer { key harvest: Harvest, ml: Ml, level: F64, color: Shade }

// `now` is the harvest that is being picked this year.
pub fn layers_of(blend: Vinegar, now: Harvest) -> List<Layer> {
  whole = F64(blend.volume())
  var layers = List<Layer>(), under = 0
  for harvest, ml in blend.harvests {
    if ml == 0 { continue }
    under += ml
    layers.push(Layer { harvest, ml, level: F64(under) / whole, color: color_of(harvest, now) })
  }

  layers
}

// Straw turns to amber, then to garnet, and at last to the black of a plum.
const color_at_age: List<(Int, Shade)> = [
  (0, Shade { hue: 54, saturation: 78, lightness: 72 }),
  (4, Shade { hue: 40, saturation: 88, lightness: 57 }),
  (10, Shade { hue: 24, saturation: 82, lightness: 46 }),
  (18, Shade { hue: 6, saturation: 70, lightness: 36 }),
  (30, Shade { hue: -18, saturation: 62, lightness: 26 }),
  (50, Shade { hue: -46, saturation: 50, lightness: 18 }),
  (125, Shade { hue: -80, saturation: 40, lightness: 9 }),
]

pub fn color_of(harvest: Harvest, now: Harvest) -> Shade {
  age = now - harvest
  next = color_at_age.find_where(stop => stop.0 > age) else (color_at_age.size - 1)
  (from_age, from) = color_at_age[next - 1]
  (to_age, to) = color_at_age[next]
  (done, span) = (age - from_age, to_age - from_age)

  // Every other harvest is a little lighter, so that neighbors can be told apart.
  Shade {
    hue: from.hue + (to.hue - from.hue) * done / span,
    saturation: from.saturation + (to.saturation - from.saturation) * done / span,
    lightness: from.lightness + (to.lightness - from.lightness) * done / span + harvest % 2 * 4,
  }
}

// How high a round cask is filled, from 0 to 1, when it holds this fraction of its capacity.
pub fn depth_in_circle(fraction: F64) -> F64 {
  var low = 0.0, high = 1.0
  for _ in 0..14 {
    depth = (low + high) / 2.0
    angle = 2.0 * (1.0 - 2.0 * depth).acos()
    if (angle - angle.sin()) / (2.0 * pi) < fraction { low = depth } else { high = depth }
  }

  (low + high) / 2.0
}

expect [0.0, 0.25, 0.5, 1.0].map(it => depth_in_circle(it).to_fixed(3))
  == ["0.000", "0.298", "0.500", "1.000"]

test "each harvest that is present gets a layer as deep as its share" {
  var blend = vinegar.must(0, 250)
  blend.mix_in(vinegar.must(2, 750))
  expect layers_of(blend, 3).map(layer => (layer.harvest, layer.level)) == [(0, 0.25), (2, 1.0)]
}
