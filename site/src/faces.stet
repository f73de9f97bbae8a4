// What each tourist looks like from the neck up.
import ./cast { Tourist }
import ./vector { Vector }

type Hairdo = short | long | bun | curls | bald | cap | sun_hat

data Look { skin: Literal, hair: Literal, hairdo: Hairdo, has_glasses: Bool = false }

const pale: Literal = "#fbd9c0"
const tan: Literal = "#e2ac7f"
const brown: Literal = "#a56b45"
const black: Literal = "#2c2233"
const silver: Literal = "#a9a5b8"

table look_of(tourist: Tourist?) -> Look {
  none          => Look { skin: tan, hair: "#5b3424", hairdo: :long }
  some(:mabel)  => Look { skin: pale, hair: silver, hairdo: :curls, has_glasses: true }
  some(:kofi)   => Look { skin: brown, hair: black, hairdo: :cap }
  some(:ingrid) => Look { skin: pale, hair: "#f0cc62", hairdo: :long }
  some(:otto)   => Look { skin: pale, hair: "#8a5a3a", hairdo: :bald }
  some(:priya)  => Look { skin: brown, hair: black, hairdo: :long }
  some(:walt)   => Look { skin: tan, hair: silver, hairdo: :sun_hat, has_glasses: true }
  some(:yuki)   => Look { skin: pale, hair: black, hairdo: :sun_hat }
  some(:bruno)  => Look { skin: tan, hair: "#5b3424", hairdo: :cap }
  some(:zora)   => Look { skin: brown, hair: black, hairdo: :curls }
  some(:amir)   => Look { skin: tan, hair: black, hairdo: :short, has_glasses: true }
  some(:edith)  => Look { skin: pale, hair: silver, hairdo: :bun, has_glasses: true }
  some(:luz)    => Look { skin: tan, hair: "#b8452c", hairdo: :bun }
}

pub fn is_turned_away(facing: Vector) -> Bool { facing.y < -0.75 }

// A head that's centered on the origin, and turned toward `facing`. With no tourist it's the
// guide's.
pub view Head(tourist: Tourist?, facing: Vector = Vector {}) {
  live look = look_of(tourist)

  match @look.hairdo {
    :long => <path fill={@look.hair} d="M-10 9v-9a10 10 0 0 1 20 0v9z"/>
    :bun => <circle fill={@look.hair} cy="-10" r="4.5"/>
    :curls => <circle
      fill={@look.hair}
      cy="-3"
      r="9"
      stroke={@look.hair}
      stroke-width="6"
      stroke-dasharray="0 5"
      stroke-linecap="round"
    />
    else => {}
  }
  <circle
    r="8.5"
    stroke="#33264a"
    stroke-width="0.8"
    fill={if is_turned_away(facing) and @look.hairdo != :bald { @look.hair } else { @look.skin }}
  />
  if not is_turned_away(facing) {
    <g transform="translate({(facing.x * 2.5).to_fixed(1)} 1)"><Face look={@look}/></g>
  }
  match @look.hairdo {
    :bald => <path
      stroke={@look.hair}
      stroke-width="3"
      stroke-linecap="round"
      d="M-8.2-2v3M8.2-2v3"
    />
    :cap => <path fill="#17a398" d="M-9-3a9 8 0 0 1 18 0h4v2h-22z"/>
    :sun_hat => <path fill="#f7e3a1" stroke="#b8923a" d="M-13-3q0-2 6-3q1-6 7-6t7 6q6 1 6 3z"/>
    else => <path fill={@look.hair} d="M-8.8 0a8.8 9 0 0 1 17.6 0q-3-2-5-5q-5 4-12.6 5z"/>
  }
}

view Face(look: Look) {
  if look.has_glasses {
    <path
      fill="#fff"
      stroke="#33264a"
      stroke-width="0.9"
      d="M-.6.5a2.7 2.7 0 1 0 0 .1M6 .5a2.7 2.7 0 1 0 0 .1"
    />
  }
  <path stroke="#2c2233" stroke-width="2.2" stroke-linecap="round" d="M-3.2 .5h0M3.2 .5h0"/>
  if look.hairdo == :bald {
    <path fill={look.hair} d="M-5 6q2-4 5-2.5q3-1.5 5 2.5z"/>
  } else {
    <path fill="none" stroke="#8f2f48" stroke-linecap="round" d="M-2 4.2q2 1.6 4 0"/>
  }
}
