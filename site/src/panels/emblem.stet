import ../art/figures
import ../rules/landmark { Landmark }

// A landmark's figure, to go beside its name.
pub view Emblem(landmark: Landmark) {
  <svg
    class="emblem"
    viewBox="-54 -102 108 108"
    aria-hidden="true"
    stroke-linecap="round"
    stroke-linejoin="round"
  >
    for i, shape in figures.of(landmark) key i {
      if shape.line_width is some(width) {
        <path d={shape.path} fill="none" stroke={shape.color} stroke-width={width}/>
      } else {
        <path d={shape.path} fill={shape.color}/>
      }
    }
  </svg>
}
