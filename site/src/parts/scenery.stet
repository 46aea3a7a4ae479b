// What's drawn behind and in front of the joint at each stage. With no stage, it's ready to carve.
import ../rules/joint { Stage }

pub view Backdrop(scene: Stage?) {
  match scene {
    some(:weigh) => <Scale/>
    some(:trim) => <Board/>
    some(:roast) => <path class="dark-steel" d="M-172-8l16-20h312l16 20Z"/>
    some(:hold) => <Cupboard/>
    some(:rest) | none => <Platter/>
  }
}

pub view Foreground(scene: Stage?) {
  match scene {
    some(:trim) | none => <Knife/>
    some(:roast) => <TinAndFlames/>
    some(:rest) | some(:hold) => <Steam/>
    some(:weigh) => {}
  }
}

view Scale() {
  <path class="dark-steel" d="M-16 8h32v14h-32Z"/>
  <path class="enamel" d="M-62 20h124q10 0 13 10l13 50h-176l13-50q3-10 13-10Z"/>
  <circle class="china" cy="50" r="25"/>
  for tick in 0..12 {
    <path class="fine" d="M0 28v4" transform="rotate({tick * 30} 0 50)"/>
  }
  <path class="needle" d="M0 50l12-12"/>
  <path class="steel" d="M-180-8h360q-8 20-40 20h-280q-32 0-40-20Z"/>
}

view Board() {
  <path class="wood" d="M-166-30h332l28 84v18h-388v-18Z"/>
  <path d="M-194 54h388"/>
  <path class="fine" d="M-168 12q40-5 90 2M60 14q60-6 108 0M-176 42q30-4 56 0M-150 63h90m60 1h140"/>
}

view Knife() {
  <g transform="translate(0 30) rotate(-3)">
    <path class="steel" d="M-96-4h150v20q-110 2-150-20Z"/>
    <path class="handle" d="M54-5h70q8 2 7 10t-9 7l-68-4Z"/>
    for rivet in 0..3 {
      <circle class="rivet" cx={70 + rivet * 22} cy="2.5" r="2"/>
    }
  </g>
}

view TinAndFlames() {
  for flame in 0..7 {
    <g transform="translate({flame * 44 - 132} 78)">
      <path
        class="flame"
        d="M0 0c-16-2-12-18-5-23q1 6 4 6q-3-10 4-18c0 12 20 32-3 35Z"
        style.animation-delay="{flame * -370}ms"
      />
    </g>
  }
  <path class="fine" d="M-174-4h-18v12h22M174-4h18v12h-22"/>
  <path class="steel" d="M-176-10h352l-12 36q-2 6-10 6h-308q-8 0-10-6Z"/>
  <path class="fine" d="M-172-3h344M-150 22h70m14 0h20"/>
}

view Platter() {
  <ellipse class="china" cy="2" rx="192" ry="54"/>
  <ellipse class="pattern" cy="2" rx="180" ry="46"/>
  <ellipse class="well" cy="1" rx="164" ry="36"/>
  <path class="juices" d="M-120-6q-26 14 20 18q30 12 90 6t90-2q60-6 36-22Z"/>
}

view Cupboard() {
  <path class="dark-steel" d="M-176 62h22v18h-22ZM154 62h22v18h-22Z"/>
  <rect class="steel" x="-194" y="-186" width="388" height="252" rx="10"/>
  <rect class="warmth" x="-180" y="-172" width="360" height="194" rx="4"/>
  <path class="element" d="M-160-163h320"/>
  <path class="steel" d="M-164-2h328l-8 18h-312Z"/>
  <path class="fine" d="M-170 37h110m-110 7h110m-110 7h110"/>
  <circle class="china" cx="154" cy="44" r="12"/>
  <path class="needle" d="M154 44l6-7"/>
  <circle class="lamp" cx="120" cy="44" r="5"/>
}

view Steam() {
  for wisp, x in [-92, -60, 52, 84] key wisp {
    <path class="steam" d="M{x}-92q-10-10 0-20t0-20" style.animation-delay="{wisp * -1300}ms"/>
  }
}
