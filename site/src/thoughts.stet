// What's on a stranded leader's mind, drawn over their head.
import ./figures { Umbrella, guide_color, translate }
import ./goods { Goods }
import ./interest { Interest }
import ./sight { seconds_to_notice }
import ./walker { Walker }

pub view Thought(walker: Walker, interest: Interest) {
  <g transform={translate(walker.position)}>
    if walker.dizziness > 0.0 {
      <DizzyStars turn={walker.dizziness * 9.0}/>
    } else {
      <g class="thought" fill="#fff" stroke="#33264a" stroke-width="1.3">
        <circle cx="10" cy="-34" r="2.5"/>
        <circle cx="22" cy="-52" r="17"/>
        <g transform="translate(22 -52)">
          if walker.gaze > 0.0 {
            <Noticing share={min(walker.gaze / seconds_to_notice, 1.0)}/>
          } else {
            <Goods interest={interest}/>
          }
        </g>
      </g>
    }
  </g>
}

view Noticing(share: F64) {
  <g transform="translate(0 1) scale(0.55)"><Umbrella pole={16}/></g>
  <circle
    class="noticing"
    r="17"
    fill="none"
    stroke={guide_color}
    stroke-width="4"
    pathLength="1"
    stroke-dasharray="{share.to_fixed(2)} 1"
    transform="rotate(-90)"
  />
}

view DizzyStars(turn: F64) {
  for star in 0..3 {
    angle = turn + F64(star) * 2.1
    <path
      class="dizzy"
      transform="translate({(angle.cos() * 14.0).to_fixed(1)} {(angle.sin() * 4.0 - 38.0).to_fixed(1)})"
      d="M0-6l1.8 4 4.2.4-3.2 2.8 1 4.3-3.8-2.3-3.8 2.3 1-4.3-3.2-2.8 4.2-.4z"
      fill="#ffd23f"
      stroke="#33264a"
    />
  }
}
