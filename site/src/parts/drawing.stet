// The drawn joint. Its own coordinates start at the middle of its underside, so that it stays on
// its dish as it shrinks.
import ../rules/joint { Stage }
import ./scenery { Backdrop, Foreground }

const body = "M95-128Q70-136 45-127Q20-137-5-126Q-30-134-55-122Q-78-128-98-115C-135-116-152-85-150-58C-149-28-130-4-98-7Q-78 2-55-4Q-30 5-5-2Q20 6 45-1Q70 5 95 0"
const cut_edge = "C130 0 150-26 149-62C148-100 128-128 95-128"

// `share` is the part of the delivered weight that's left, and the joint's area is in proportion
// to it. It shrinks from `share_before` as it appears. `browning` goes from 0 to 1.
pub view Drawing(scene: Stage?, share: F64, share_before: F64, browning: F64, label: Str) {
  <svg
    viewBox="-200 -190 400 275"
    role="img"
    aria-label={label}
    style.--browning="{(browning * 100.0).round()}%"
  >
    <Backdrop scene={scene}/>
    if share < 1.0 {
      <path class="as-delivered" d="{body}{cut_edge}"/>
      <text x="-5" y="-141">"as delivered"</text>
    }
    <g class="joint" style.--size={size(share)} style.--size-before={size(share_before)}>
      <Meat is_trimmed={scene != :weigh and scene != :trim}/>
    </g>
    <Foreground scene={scene}/>
  </svg>
}

fn size(share: F64) -> F64 { (share.sqrt() * 1000.0).round() / 1000.0 }

view Meat(is_trimmed: Bool) {
  <path class="flesh" d="{body}Z"/>
  <path
    class="fat"
    d="M95-128Q70-136 45-127Q20-137-5-126Q-30-134-55-122Q-78-128-98-115C-124-116-140-101-146-82Q-126-90-108-81T-66-83T-20-86T26-87T70-88Z"
  />
  <path class="gleam" d="M-124-102q8-6 16-6M-88-111q10-6 20-4M-44-117q12-6 24-3M6-120q12-6 24-2"/>
  for stroke in 0..26 {
    <path
      class="hatching"
      d="M{stroke * 7 - 132} {-40 - stroke * 7 % 4 * 4}q3 {18 + stroke / 3} 14 {27 + stroke / 3}"
    />
  }
  <path
    class="hatching"
    d="M-136-68q14-4 28 0m18 2q12-4 24-1m22-3q14-4 28 0m18-2q12-4 24-1M-120-58q12-3 22 0m28 1q10-3 22 0m26-1q10-3 22 0"
  />
  if is_trimmed { <Twine/> } else { <SpareFat/> }
  <path class="fat" d="M95 0{cut_edge}C62-128 42-98 42-62S62 0 95 0Z"/>
  <path class="rim" d="M95-4C126-4 144-27 143-59C142-91 124-113 96-113S48-91 47-59S65-4 95-4Z"/>
  <path class="eye" d="M95-14C120-13 135-33 134-59S118-103 96-103S57-85 56-59S72-15 95-14Z"/>
  <path
    class="marbling"
    d="M84-108q10 22 2 38t10 30q8 8 6 28M88-78q16 4 24-6t20 0M86-56q-12 0-18 10t-12 6M104-56q8 6 18 2M66-76q6-2 8-8M112-32q6-2 8-8M76-30l6-4M104-96l6 3"
  />
}

view Twine() {
  ties = "M45-127C2-112 2-16 45-1M-5-126C-46-110-46-18-5-2M-55-122C-92-106-92-20-55-4M-98-115C-130-100-130-22-98-7M24-112q-14-14-17-4t17 4q16-8 15 2t-15-2l-8 17m8-17l7 16"

  <path class="twine-edge" d={ties}/>
  <path class="twine" d={ties}/>
}

view SpareFat() {
  <path
    class="fat"
    d="M70-90Q52-60 30-72T-8-66T-46-70T-84-56T-116-44Q-122-22-142-12Q-164-2-166-14Q-152-24-153-56C-154-92-134-120-98-119C-30-134 50-144 95-128Z"
  />
  <path
    class="hatching"
    d="M-138-66q8-26 34-34M-142-30q8-8 8-22M-84-84q20-18 44-14M-16-92q22-14 44-8M-60-114q30-10 60-6"
  />
}
