// The things that stand about in a district. Each is drawn from its own top left corner.
import ./terrain { Terrain }

pub view Furniture(terrain: Terrain, width: Int, height: Int) {
  match terrain {
    :wall => {
      <rect width={width} height={height} fill="#7a4f63"/>
      <rect x="5" y="5" width={width - 10} height={height - 10} rx="3" fill="#8d6174"/>
    }
    :hedge => {
      <rect y="4" width={width} height={height} rx="10" fill="#2f6b45"/>
      <rect y="-3" width={width} height={height - 2} rx="10" fill="url(#leaves)"/>
    }
    :water => {
      <rect width={width} height={height} rx="12" fill="#b3a68f"/>
      <rect
        x="5"
        y="5"
        width={width - 10}
        height={height - 10}
        rx="8"
        fill="url(#ripples)"
        stroke="#f7f0e1"
        stroke-width="4"
      />
    }
    :road | :bus => {
      <rect width={width} height="6" fill="#b9b2c4"/>
      <path
        d="M10 {height / 2 + 5}H{width}"
        stroke="#d9d4e2"
        stroke-width="3"
        stroke-dasharray="20"
      />
    }
    :stop => {
      <rect
        x="2"
        y="2"
        width={width - 4}
        height={height - 4}
        rx="8"
        fill="#ffe08a"
        stroke="#33264a"
        stroke-width="2.5"
        stroke-dasharray="9 7"
      />
      <text class="stop-sign" x={width / 2} y={height / 2 + 7}>"HEAD COUNT"</text>
    }
    :sofa => {
      <rect y="3" width={width} height="36" rx="9" fill="#8f2f48"/>
      <rect x="9" y="15" width={width - 18} height="21" rx="4" fill="#c24d68"/>
      <path d="M{width / 2} 15v21" stroke="#8f2f48" stroke-width="2"/>
    }
    :desk => {
      <rect width={width} height={height} rx="5" fill="#7d5138"/>
      <rect width={width} height="24" rx="5" fill="#b07d54"/>
      <path d="M22 17a7 7 0 0 1 14 0zM29 10v-3" fill="#f2c14e" stroke="#8a6414" stroke-width="1.5"/>
      <path d="M{width - 52} 6h28v13h-28zm14 0v13" fill="#fffaf0" stroke="#7d5138"/>
    }
    :cafe_table => <CafeTable/>
    :tree => <Tree/>
    :palm => <Palm/>
    else => {}
  }
}

view CafeTable() {
  <g transform="translate(20 20)">
    <path d="M-19-5v10M19-5v10" stroke="#7a4f63" stroke-width="7" stroke-linecap="round"/>
    <circle cx="1" cy="4" r="16" fill="#33264a" opacity="0.18"/>
    <circle r="16" fill="#fffaf0" stroke="#d95555" stroke-width="3" stroke-dasharray="5"/>
    <circle cx="-5" cy="-2" r="3" fill="#7d5138" stroke="#d9d4e2" stroke-width="2"/>
    <circle cx="6" cy="3" r="3" fill="#7d5138" stroke="#d9d4e2" stroke-width="2"/>
  </g>
}

view Tree() {
  <rect width="40" height="40" fill="#b3a68f"/>
  <g transform="translate(20 18)">
    <circle cx="4" cy="8" r="23" fill="#33264a" opacity="0.18"/>
    <circle r="23" fill="#2f6b45"/>
    <circle cx="-2" cy="-4" r="19" fill="#4c9159"/>
    <circle cx="-7" cy="-9" r="9" fill="#67ab6c"/>
    <path
      d="M8-8h0M-10 5h0M6 9h0M-3-15h0"
      stroke="#ffb347"
      stroke-width="5"
      stroke-linecap="round"
    />
  </g>
}

view Palm() {
  <g transform="translate(20 20)">
    <rect x="-17" y="-17" width="34" height="36" rx="8" fill="#b8683f"/>
    for frond in 0..7 {
      <path
        d="M0 0q12-10 24 0q-12 7-24 0"
        transform="rotate({frond * 51})"
        fill={if frond % 2 == 0 { "#3f8a52" } else { "#67ab6c" }}
        stroke="#2f6b45"
      />
    }
  </g>
}

pub view Bus() {
  <rect x="4" y="2" width="232" height="68" rx="12" fill="#17a398"/>
  <path d="M4 40v-26q0-12 12-12h208q12 0 12 12v26z" fill="#fffaf0"/>
  for window in 0..6 {
    <rect x={14 + window * 31} y="13" width="26" height="22" rx="4" fill="#3d4a70"/>
  }
  <path d="M202 13h26q5 0 5 8v14h-31z" fill="#3d4a70"/>
  <rect x="229" y="50" width="7" height="8" rx="2" fill="#ffe08a"/>
  <text class="bus-sign" x="120" y="57">"SUNNY TOURS"</text>
  for x in [40, 200] {
    <circle cx={x} cy="67" r="8" fill="#d9d4e2" stroke="#241b35" stroke-width="7"/>
  }
}
