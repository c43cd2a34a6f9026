import ../following
import ../rules/vinegar { Harvest }
import ./layers { Shade }

// A rectangle in the color of some vinegar. It's picked out while its `harvest` is being followed.
pub view Band(color: Shade, harvest: Harvest? = none, ...rect) {
  <rect
    class="layer"
    class.followed={harvest is not none and following.harvest == harvest}
    fill="hsl({color.hue} {color.saturation}% {color.lightness}%)"
    ...
  />
}
