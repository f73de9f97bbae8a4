// The forecast on the map: scissors where the line will part, and a trail to each leader's shop.
import icons { Icon }
import ./forecast { Cut }
import ./scene { points }
import ./tour { Tour }

pub view CutMark(tour: Tour, cut: Cut) {
  live leader = tour.walkers[cut.leader].position
  live shop = tour.district.shops[cut.errand.shop].front()
  live doors = cut.errand.crossings.map(way => tour.district.doors[way.door].area.center())

  <g class="cut-mark" class.wanders={not cut.goes_through}>
    <polyline points={points([@leader] + @doors + [@shop])}/>
    <circle class="goal" cx={@shop.x} cy={@shop.y} r="15"/>
    <g transform="translate({@leader.x.to_fixed(1)} {(@leader.y - 48.0).to_fixed(1)})">
      <path d="M-6 10l6 8l6-8z"/>
      <circle r="13"/>
      <Icon name={icons.scissors} x="-9" y="-9" width="18" height="18" color="#fff"/>
    </g>
  </g>
}
