import ../following
import ./layers { Layer }

// A rectangle in the color of a layer's harvest.
pub view Band(layer: Layer, ...rect) {
  <rect
    class="layer"
    class.followed={following.harvest == layer.harvest}
    fill="hsl({layer.color.hue} {layer.color.saturation}% {layer.color.lightness}%)"
    ...
  />
}
