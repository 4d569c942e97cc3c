// The stations and trains on an outline of Mumbai, with one tin's route picked out.
import ../rules/book { Book }
import ../rules/records { Spot, Station, StationId, map_height, map_width }
import ../rules/route { Route }
import ./map_shapes { Track }

// `children` are drawn on top, in the map's own units.
pub view CityMap(book: Book, route: Route? = none, children: view(), ...svg) {
  live tracks = map_shapes.tracks(book)

  <svg class="map" class.has-route={route is not none} viewBox="0 0 {map_width} {map_height}" ...>
    <Coast/>
    for i, track in @tracks key i {
      <TrackLine track={track} is_ridden={route is some(taken) and rides(taken, track)}/>
    }
    for id, station in book.stations {
      <StationDot station={station} is_visited={route is some(taken) and visits(taken, id)}/>
    }
    children()
  </svg>
}

fn rides(route: Route, track: Track) -> Bool {
  route.rides.any(
    it => it.hop.train == track.train and map_shapes.in_order(it.hop.from, it.hop.to) == track.ends
  )
}

fn visits(route: Route, station: StationId) -> Bool {
  route.to.station == station or route.rides.any(it => it.hop.from == station)
}

view Coast() {
  <g aria-hidden="true">
    <path
      class="land"
      d="M95-10C85 40 120 70 105 120S125 180 100 225 125 280 115 320 95 375 130 385 190 385 175 412 120 440 122 480 145 520 120 560 70 625 80 645 135 625 135 660 105 705 120 720 110 755 135 750 200 735 235 700 320 690 335 640 325 580 340 540 345 465 385 455 480 470 505 420 470 340 485 290 520 220 525 170 555 130 570 120V-10Z"
    />
    <path
      class="park"
      d="M275 20C315 0 365 20 372 65S345 150 315 165 268 135 275 100 250 40 275 20Z"
    />
    <text class="water" x="48" y="470" transform="rotate(-90 48 470)">"Arabian Sea"</text>
    <text class="water" x="440" y="580">"Harbour"</text>
  </g>
}

view TrackLine(track: Track, is_ridden: Bool) {
  (from, to) = (track.curve.from, track.curve.to)

  <path
    class="track line-{track.hue}"
    class.ridden={is_ridden}
    d="M{from.x} {from.y}Q{track.curve.bend_x} {track.curve.bend_y} {to.x} {to.y}"
  />
}

view StationDot(station: Station, is_visited: Bool) {
  // A name near the right edge goes on the left, where there's room.
  is_flipped = station.spot.x > map_width - 110

  <g
    class="station"
    class.visited={is_visited}
    transform="translate({station.spot.x} {station.spot.y})"
  >
    <circle r="17"/>
    <text class="station-mark" font-size={30 / max(station.mark.char_count(), 2)}>
      {station.mark}
    </text>
    <text
      class="station-name"
      x={if is_flipped { -28 } else { 28 }}
      text-anchor={if is_flipped { "end" } else { "start" }}
    >
      {station.name}
    </text>
  </g>
}

// A tin that glides to wherever it's put.
pub view Marker(spot: Spot) {
  <g class="marker" style.translate="{spot.x}px {spot.y}px">
    <circle r="23"/>
    <image href="/tin.svg" x="-62" y="-20" width="36" height="36"/>
  </g>
}
