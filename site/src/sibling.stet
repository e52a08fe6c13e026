// The two siblings. Both are drawn facing right, and the styles turn Ned around.

import ./seat { Side }

pub table name(side: Side) -> Str {
  :left  => "Tess"
  :right => "Ned"
}

pub view Sibling(side: Side) {
  <svg class="sibling {side.name}" viewBox="0 0 240 400" aria-hidden="true">
    <Body/>
    <g class="head">
      if side == :left { <Bunches/> }
      <circle class="skin" cx="48" cy="122" r="14"/>
      <circle class="skin" cx="192" cy="122" r="14"/>
      <rect class="skin" x="50" y="44" width="140" height="142" rx="66"/>
      if side == :left { <Fringe/> } else { <Cap/> }
      <Face/>
    </g>
  </svg>
}

view Body() {
  <rect class="neck" x="102" y="170" width="36" height="40" rx="12"/>
  <path class="shirt" d="M32 400V276q0-76 70-80q18 20 36 0q70 4 70 80V400Z"/>
  <path class="stripes" d="M42 250H198M34 290H206M33 330H207M33 370H207"/>
  <path class="belt" d="M58 206L200 400"/>
}

view Bunches() {
  <circle class="hair" cx="42" cy="56" r="36"/>
  <circle class="hair" cx="198" cy="56" r="36"/>
}

view Fringe() {
  <path class="hair" d="M46 116Q38 32 120 32T194 116Q180 84 132 68Q90 102 46 116Z"/>
  <path class="bobbles" d="M48 72L68 46M192 72L172 46"/>
}

view Cap() {
  <path class="hair" d="M46 120L48 76H192L194 120L178 92L160 100L148 88H70Z"/>
  <path class="shirt" d="M47 86Q48 22 120 22T193 86Z"/>
  <path class="peak" d="M46 78H222q14 14-6 15H46Z"/>
  <circle class="peak" cx="120" cy="22" r="7"/>
}

view Face() {
  <circle class="cheek" cx="80" cy="146" r="12"/>
  <circle class="cheek" cx="166" cy="146" r="12"/>
  <g class="eyes">
    <circle fill="white" cx="98" cy="122" r="13"/>
    <circle fill="white" cx="148" cy="122" r="13"/>
    <circle class="pupil" cx="102" cy="124" r="7"/>
    <circle class="pupil" cx="152" cy="124" r="7"/>
  </g>
  <path class="line" d="M108 157q16 11 32 0"/>
}
