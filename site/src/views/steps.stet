// Where each cask stands in the picture of the cellar.
import ../rules/cask { Cask }

pub const scene_width = 1000.0
pub const scene_height = 500.0

const left_margin = 30.0
const stairs_width = 806.0
const lowest_floor = 404.0
const largest_radius = 88.0
const least_gap = 18.0

// `x` is the middle of the step, and `floor` is its top.
pub data Step { x: F64, floor: F64, width: F64, radius: F64 }

pub fn Step.center_y(self) -> F64 { @floor - @radius * 1.06 }

pub fn Step.bung_y(self) -> F64 { @center_y() - @radius }

pub fn steps_for(casks: [Cask]) -> List<Step> {
  girths = casks.map(cask => F64(cask.liters).cbrt())
  count = F64(casks.size)
  scale = min((stairs_width - least_gap * count) / (2.0 * girths.sum()), largest_radius / girths[0])
  gap = (stairs_width - 2.0 * scale * girths.sum()) / count
  highest_floor = 2.0 * scale * girths[0] + 88.0
  drop = (lowest_floor - highest_floor) / max(count - 1.0, 1.0)

  var steps = List<Step>(), left = left_margin
  for at, girth in girths {
    radius = girth * scale
    width = 2.0 * radius + gap
    steps.push(Step { x: left + width / 2.0, floor: highest_floor + drop * F64(at), width, radius })
    left += width
  }

  steps
}
