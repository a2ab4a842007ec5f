// The drawings of the centipede, its drums and the snails.
import ./layout { body_y, drum_top, foot_x }
import ./notation { letter }
import ./timing { Foot }

pub view Head(is_happy: Bool) {
  <g transform="translate(92 146)">
    <g class="head" class.happy={is_happy}>
      <path class="feeler" d="M-18 -40 Q-26 -84 -62 -84 M12 -44 Q16 -92 -16 -108"/>
      <circle class="bobble" cx="-62" cy="-84" r="7"/>
      <circle class="bobble" cx="-16" cy="-108" r="7"/>
      <ellipse class="skin" rx="54" ry="50"/>
      for x in [-26, 8] {
        <g class="eye">
          <ellipse cx={x} cy="-12" rx="13" ry="16" fill="#fffaf0"/>
          <circle cx={x + 3} cy="-9" r="7" fill="#2a1410"/>
          <circle cx={x + 1} cy="-12" r="2.4" fill="white"/>
        </g>
      }
      <ellipse cx="28" cy="14" rx="10" ry="7" fill="#e8553f" opacity="0.6"/>
      if is_happy {
        <path d="M-30 13 Q-8 20 14 13 Q10 38 -8 38 Q-26 38 -30 13" fill="#4a1a12"/>
        <ellipse cx="-8" cy="33" rx="9" ry="5" fill="#ff8f8f"/>
      } else {
        <path class="line" d="M-25 24 q8 -6 16 0 t16 -2 M-38 -30 l16 -6 M20 -30 l-16 -6"/>
      }
      <path d="M-4 56 l-24 -12 v26 Z M-4 56 l24 -12 v26 Z" fill="#fbf1dc"/>
      <circle cx="-4" cy="56" r="6" fill="#e8553f"/>
    </g>
  </g>
}

pub view Tail(last_foot: Foot) {
  <g transform="translate({foot_x(last_foot)} {body_y(last_foot)})">
    <path class="feeler" d="M40 -8 Q78 -12 88 -52 M40 6 Q78 10 94 -18"/>
  </g>
}

pub view Segment(foot: Foot) {
  <g transform="translate({foot_x(foot)} {body_y(foot)})" class="foot-{foot}">
    <ellipse class="skin" class.darker={foot % 2 == 0} rx="51" ry="37"/>
    <path class="shine" d="M-26 -24 Q0 -35 26 -24"/>
    <circle class="spot" r="19"/>
    <text class="letter" y="8">{letter(foot)}</text>
  </g>
}

// `lift` is the height of the boot above its drum.
pub view Leg(foot: Foot, lift: F64, is_held: Bool) {
  live hip = body_y(foot) + 28.0
  live sole = drum_top - lift

  <g transform="translate({foot_x(foot)} 0)" class="foot-{foot}">
    <path
      class="leg"
      d="M6 {@hip} Q{22.0 + lift * 0.8} {(@hip + @sole) / 2.0 - 12.0} 14 {@sole - 24.0}"
    />
    <g class="boot" transform="translate(0 {@sole})">
      <path d="M5 -27 h18 v27 h-42 q-3 -14 13 -14 h11 Z"/>
      <path class="line" d="M-19 0 h42"/>
      if is_held { <g transform="translate(-13 -14)"><Snail/></g> }
    </g>
  </g>
}

view Snail() {
  <g class="snail">
    <path d="M20 0 H-20 Q-29 -2 -28 -16 Q-23 -24 -17 -16 L-14 -8 Z" fill="#f3e6c8"/>
    <path
      d="M-25 -19 l-4 -10 M-21 -19 l2 -11"
      stroke="#f3e6c8"
      stroke-width="2.5"
      stroke-linecap="round"
    />
    <circle cx="-24" cy="-14" r="1.8" fill="#2a1410"/>
    <circle class="shell-back" cy="-18" r="16"/>
    <path class="whorl" d="M0 -18 a3 3 0 0 1 5 2 a7 7 0 0 1 -13 -3 a10 10 0 0 1 18 -5"/>
  </g>
}

pub view Drum(foot: Foot, label: Str, ring: F64) {
  <g transform="translate({foot_x(foot)} {drum_top})" class="drum foot-{foot}">
    <ellipse cy="44" rx="40" ry="9" fill="#000" opacity="0.3"/>
    <path class="barrel" d="M-35 0 L-30 38 Q0 52 30 38 L35 0 Z"/>
    <path class="hoop" d="M-30 37 Q0 51 30 37 M-27 6 l3 33 M27 6 l-3 33"/>
    <ellipse class="drumhead" rx="36" ry="9"/>
    if ring > 0.0 {
      <ellipse class="ripple" rx={72.0 - 36.0 * ring} ry={26.0 - 17.0 * ring} opacity={ring}/>
    }
    <text class="letter drum-label" y="34">{label}</text>
  </g>
}
