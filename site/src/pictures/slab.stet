// The blank slab on its plinth.
import ./frame { border, ground, slab_bottom, slab_top }
import ../rules/stone { Stone }

pub view Slab(stone: Stone) {
  (left, outer_width) = (-border, stone.width + 2 * border)
  (top, height) = (slab_top(stone), slab_bottom - slab_top(stone))

  <defs>
    <filter id="grain" x="0" y="0" width="1" height="1" color-interpolation-filters="sRGB">
      <feTurbulence type="fractalNoise" baseFrequency="0.035 0.06" numOctaves="5" seed="4"/>
      <feDiffuseLighting surfaceScale="0.9" diffuseConstant="1.14" lighting-color="white">
        <feDistantLight azimuth="225" elevation="58"/>
      </feDiffuseLighting>
      <feComposite in2="SourceGraphic" operator="arithmetic" k1="1"/>
    </filter>
    <linearGradient id="daylight" x1="0" y1="0" x2="0.25" y2="1">
      <stop offset="0" stop-color="#ece2c9"/>
      <stop offset="1" stop-color="#d6c8a8"/>
    </linearGradient>
  </defs>
  <g filter="url(#grain)">
    <rect
      fill="#bfb090"
      x={left - 16}
      y={slab_bottom}
      width={outer_width + 32}
      height={ground - slab_bottom - 1}
      rx="2"
    />
    <rect fill="url(#daylight)" x={left} y={top} width={outer_width} height={height} rx="3"/>
  </g>
  <path class="light" d="M{left - 15} {slab_bottom + 1}h{outer_width + 30}"/>
  <path class="shadow" d="M{left} {slab_bottom}h{outer_width}"/>
  <Molding stone={stone} inset={1} is_raised={true}/>
  <Molding stone={stone} inset={11} is_raised={false}/>
  <Molding stone={stone} inset={14} is_raised={true}/>
  <Molding stone={stone} inset={19} is_raised={false}/>
}

// The slab and its plinth as one shape.
pub fn silhouette(stone: Stone) -> Text {
  (left, right) = (-border, stone.width + border)
  "M{left} {slab_top(stone)}H{right}V{slab_bottom}h16V{ground - 1}H{left - 16}V{slab_bottom}h16Z"
}

// A step in the slab's border. A raised one catches the light along its top and its left.
view Molding(stone: Stone, inset: Int, is_raised: Bool) {
  (left, right) = (inset - border, stone.width + border - inset)
  (top, bottom) = (slab_top(stone) + inset, slab_bottom - inset)

  <path class={if is_raised { "light" } else { "shadow" }} d="M{left} {bottom}V{top}H{right}"/>
  <path class={if is_raised { "shadow" } else { "light" }} d="M{left} {bottom}H{right}V{top}"/>
}
