import math { tau }

// A clockwork timer, whose red wedge is the part of the wait that's left.
pub view Dial(share_left: F64) {
  // The wedge is a circle's stroke, as wide as the circle, with a dash as long as what's left.
  radius = 17.0
  around = tau * radius

  <svg viewBox="-50 -50 100 100" aria-hidden="true" class.ringing={share_left == 0.0}>
    <circle class="case" r="47"/>
    <circle class="face" r="42"/>
    <circle
      class="wedge"
      r={radius}
      stroke-dasharray="{(around * share_left).to_fixed(1)} 200"
      transform="rotate(-90)"
    />
    for tick in 0..60 {
      <line y1="-41" y2={if tick % 5 == 0 { -35 } else { -38 }} transform="rotate({tick * 6})"/>
    }
    <g class="knob" transform="rotate({(share_left * 360.0).to_fixed(1)})">
      <circle r="15"/>
      <path d="M0-33 5-12V13Q0 17-5 13V-12Z"/>
    </g>
  </svg>
}
