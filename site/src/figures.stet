// The people on the map. Each is drawn upright, standing on the origin.
import ./cast { Tourist }
import ./faces { Head, is_turned_away }
import ./vector { Vector }
import ./walker { Walker }

pub const guide_color: Literal = "#d92b3a"

pub fn translate(point: Vector) -> Text { "translate({point.x.to_fixed(1)} {point.y.to_fixed(1)})" }

// With no tourist, this is the guide.
pub view Figure(walker: Walker, tourist: Tourist?) {
  live swing = (walker.stride / 6.0).sin()
  live lean = (walker.dizziness * 11.0).sin() * min(walker.dizziness, 1.0) * 16.0
  live shirt = tourist?.interest.color else guide_color
  live step = (@swing * 4.0).to_fixed(1)
  live counterstep = (@swing * -4.0).to_fixed(1)

  <g class="figure" data-name={tourist?.name else "guide"} transform={translate(walker.position)}>
    <ellipse cy="8" rx="11" ry="4.5" fill="#33264a" opacity="0.22"/>
    <path
      d="M-3.5 0l{@step} 7M3.5 0l{@counterstep} 7"
      stroke="#33264a"
      stroke-width="4.5"
      stroke-linecap="round"
    />
    <g transform="translate(0 {(@swing.abs() * -2.0).to_fixed(1)}) rotate({@lean.to_fixed(0)})">
      <path
        d="M-9.5 2v-9q0-8 9.5-8t9.5 8v9z"
        fill={@shirt}
        stroke="#33264a"
        stroke-width="1.2"
        stroke-linejoin="round"
      />
      if tourist is none {
        <g class="umbrella" transform="translate(12 -47) rotate({(@swing * 4.0).to_fixed(0)} 0 40)">
          <Umbrella pole={42}/>
        </g>
      } else if not is_turned_away(walker.facing) {
        <path d="M-4-8h8v6h-8z" fill="#33264a"/>
        <circle cy="-5" r="1.7" fill="#d8eef2"/>
      }
      if walker.souvenir is not none {
        <path d="M8-4h9v9h-9zm2 0q2.5-6 5 0" fill="#fffaf0" stroke="#33264a" stroke-width="1.2"/>
      }
      <g transform="translate(0 -21)"><Head tourist={tourist} facing={walker.facing}/></g>
    </g>
  </g>
}

// The origin is under the middle of the canopy.
pub view Umbrella(pole: Int) {
  <g stroke="#33264a" stroke-width="1.4" stroke-linejoin="round" stroke-linecap="round">
    <path d="M0-20V{pole}q0 4-3 4t-3-4" fill="none" stroke-width="2.2"/>
    <path d="M-21 0q3-17 21-17t21 17q-7-5-14 0q-7-5-14 0q-7-5-14 0z" fill={guide_color}/>
    <path d="M-7 0q0-13 7-17q7 4 7 17q-7-5-14 0z" fill="#fffaf0"/>
  </g>
}
