// The drawing of a revolving door, from above.
import ./district { Door }
import ./figures { translate }
import ./rotor { Rotor }

pub view RevolvingDoor(door: Door, rotor: Rotor) {
  <g class="door" transform={translate(door.area.center())}>
    <g transform="rotate({Int(door.side) * 90})">
      <rect x="-60" y="-60" width="120" height="120" fill="#7a4f63"/>
      <rect x="-78" y="-40" width="156" height="80" rx="6" fill="#c9566a"/>
      <circle r="58" fill="#f3ead8" stroke="#d3a53c" stroke-width="2"/>
      <path
        d="M-41-41a58 58 0 0 1 82 0M-41 41a58 58 0 0 0 82 0"
        fill="none"
        stroke="#d3a53c"
        stroke-width="6"
        stroke-linecap="round"
      />
    </g>
    <g class="wings" transform="rotate({(-rotor.angle_of(0)).to_fixed(1)})">
      <path d="M0 0l39-39a55 55 0 0 1 0 78zM0 0l-39-39a55 55 0 0 0 0 78z" fill="#cfe8ee"/>
      <path
        d="M-39-39l78 78M-39 39l78-78"
        stroke="#33264a"
        stroke-width="6"
        stroke-linecap="round"
      />
      <path d="M-37-37l74 74M-37 37l74-74" stroke="#9fdcec" stroke-width="2.5"/>
    </g>
    <circle r="6" fill="#d3a53c" stroke="#33264a" stroke-width="1.5"/>
    <Sign door={door}/>
  </g>
}

const outline_width = 2

// With its outline, this just fills the area that takes a press.
view Sign(door: Door) {
  live area = door.sign()
  live width = @area.width() - outline_width
  live height = @area.height() - outline_width

  <g transform={translate(@area.center() - door.area.center())}>
    <rect
      x={-@width / 2}
      y={-@height / 2}
      width={@width}
      height={@height}
      rx="8"
      fill="#ffe08a"
      stroke="#33264a"
      stroke-width={outline_width}
    />
    <path d="M-18 8q0-9 7-9t7 9zM-11-2a4 4 0 1 0-.1 0" fill="#33264a"/>
    <text class="door-number" x="10" y="8">{door.capacity}</text>
  </g>
}
