import ./days { Day }
import ./scenery { Scenery }

var tour = Day.monday.tour()

view Page() {
  <main>
    <svg class="map" viewBox="0 0 1200 640" role="img" aria-label="The hotel district">
      <Scenery district={@tour.district} hotel={Day.monday.hotel}/>
    </svg>
  </main>
}
