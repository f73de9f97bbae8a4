// The drawing of a district. Nothing here changes while a tour is being played.
import ./district { District, Plot, Shop }
import ./furniture { Bus, Furniture }
import ./goods { Goods }
import ./rect { Rect }
import ./terrain { Terrain }
import ./tile

const facade_colors: List<Literal> = ["#e9b8a2", "#f3d9a4", "#b9d0c4", "#d9c2dc", "#f0c7b8"]

pub view Scenery(district: District, hotel: Str) {
  live buildings = district.plots.filter(plot => plot.terrain == :building)
  live widest = @buildings.max_by(plot => (plot.area.width(), plot.area.top))?.area

  <Area area={tile.bounds} fill="url(#paving)"/>
  for i, plot in district.plots key i {
    if ground_under(plot.terrain) is some(fill) { <Area area={plot.area} fill={fill}/> }
  }
  for i, plot in district.plots key i {
    if plot.terrain is :building | :wall | :shop | :door {
      <Area area={plot.area} fill="#33264a" opacity="0.16" transform="translate(4 7)"/>
    }
  }
  for i, plot in district.plots key i {
    <g transform="translate({plot.area.left} {plot.area.top})">
      if plot.terrain == :building {
        <Building plot={plot} sign={if plot.area == @widest { hotel } else { "" }}/>
      } else {
        <Furniture terrain={plot.terrain} width={plot.area.width()} height={plot.area.height()}/>
      }
    </g>
  }
  for i, shop in district.shops key i { <Shopfront shop={shop}/> }
  <g transform="translate({district.stop.left} {district.stop.bottom})">
    <g class="bus"><Bus/></g>
  </g>
}

table ground_under(terrain: Terrain) -> Literal? {
  :marble or :sofa or :desk or :palm => "url(#marble)"
  :lawn                              => "url(#lawn)"
  :road or :bus                      => "#6a6480"
  else                               => none
}

view Area(area: Rect, ...rect) {
  <rect
    x={area.left}
    y={area.top}
    width={area.width()}
    height={area.height()}
    shape-rendering="crispEdges"
    ...
  />
}

// The fills that a Scenery refers to. A page draws them once, however many districts it shows.
pub view Patterns() {
  <defs>
    <pattern id="paving" width="40" height="40" patternUnits="userSpaceOnUse">
      <path fill="#e3d3b8" d="M0 0h40v40h-40z"/>
      <path fill="none" stroke="#d6c4a5" d="M0 .5h40M0 20.5h40M.5 0v20M20.5 20v20"/>
    </pattern>
    <pattern id="marble" width="40" height="40" patternUnits="userSpaceOnUse">
      <path fill="#e4e2d6" d="M0 0h40v40h-40z"/>
      <path fill="#c6d6d0" d="M20 0l20 20l-20 20l-20-20z"/>
    </pattern>
    <pattern id="lawn" width="80" height="80" patternUnits="userSpaceOnUse">
      <path fill="#aecb84" d="M0 0h80v80h-80z"/>
      <path fill="#b6d18d" d="M0 0h40v80h-40z"/>
      <path
        fill="none"
        stroke="#90b36a"
        stroke-width="1.5"
        d="M16 24l-2-5m5 5l1-6M58 62l-2-5m5 5l1-6"
      />
    </pattern>
    <pattern id="leaves" width="20" height="20" patternUnits="userSpaceOnUse">
      <path fill="#4c9159" d="M0 0h20v20h-20z"/>
      <path
        fill="none"
        stroke="#67ab6c"
        stroke-width="2"
        stroke-linecap="round"
        d="M2 7q3-4 6 0M12 17q3-4 6 0"
      />
    </pattern>
    <pattern id="ripples" width="40" height="40" patternUnits="userSpaceOnUse">
      <path fill="#6fc0d8" d="M0 0h40v40h-40z"/>
      <path
        fill="none"
        stroke="#b5e6f0"
        stroke-width="2"
        stroke-linecap="round"
        d="M4 12q4 4 8 0q4 4 8 0M22 31q4 4 8 0q4 4 8 0"
      />
    </pattern>
  </defs>
}

view Building(plot: Plot, sign: Str) {
  live width = plot.area.width()
  live height = plot.area.height()
  live color =
    facade_colors[(plot.area.left / tile.size + plot.area.top / tile.size) % facade_colors.size]

  <rect width={@width} height={@height} fill={@color}/>
  <rect width={@width} height="9" fill="#7a4f63"/>
  <rect y={@height - 5} width={@width} height="5" fill="#33264a" opacity="0.2"/>
  if @height > tile.size {
    for column in 0..@width / tile.size {
      <g transform="translate({column * tile.size + 20} 0)" stroke="#fffaf0" stroke-width="2">
        if sign.is_empty() {
          <rect x="-7" y="17" width="14" height="16" rx="1" fill="#5d6f94"/>
        }
        <path
          d="M-8 69v-17a8 8 0 0 1 16 0v17zM0 44v25M-8 56h16"
          fill={if column % 3 == 1 { "#ffe08a" } else { "#5d6f94" }}
        />
      </g>
    }
  }
  if not sign.is_empty() {
    <text class="hotel-sign" x={@width / 2} y="33">{sign}</text>
  }
}

view Shopfront(shop: Shop) {
  <g class="shop" transform="translate({shop.area.left} {shop.area.top})">
    <rect width="120" height="80" fill="#fffaf0"/>
    <rect width="120" height="26" fill="#33264a"/>
    <text class="shop-sign" x="60" y="19">{shop.interest.sign}</text>
    <rect
      x="6"
      y="38"
      width="108"
      height="36"
      rx="2"
      fill="#d8eef2"
      stroke="#33264a"
      stroke-width="2"
    />
    for x in [25, 60, 95] {
      <g transform="translate({x} 60) scale(1.1)"><Goods interest={shop.interest}/></g>
    }
    for stripe in 0..9 {
      <path
        d="M{F64(stripe) * 120.0 / 9.0} 26v12a6.67 6.67 0 0 0 13.34 0v-12z"
        fill={if stripe % 2 == 0 { shop.interest.color } else { "#fff" }}
      />
    }
  </g>
}
