// The map is two canvases, with the places' buttons and signs laid over them.
import browser
import ../drawing/layout { Point, map_height, map_width, yard }
import ../drawing/paint { fresh_pen, sharpness }
import ../drawing/scene { draw_day }
import ../drawing/scenery { draw_scenery }
import ../game
import ../playback
import ../rules/errands { Errand }
import ../rules/village { Place }
import ./badges { Token, hours }
import ./pins { Pin, Warnings }

pub view VillageMap() {
  task paint {
    restart on game.day, game.ride, playback.playhead

    await next_draw()
    pen = fresh_pen(document.element("canvas#tracks")) else return
    draw_day(pen, game.day, game.ride.legs, playback.playhead)
  }

  <div class="map">
    <canvas
      width={map_width * sharpness}
      height={map_height * sharpness}
      role="img"
      aria-label="A map of the village"
      on.mount={if fresh_pen(element) is some(pen) { draw_scenery(pen) }}
    ></canvas>
    <canvas
      id="tracks"
      width={map_width * sharpness}
      height={map_height * sharpness}
      aria-hidden="true"
    ></canvas>
    <Warnings/>
    for place in Place.all {
      <Sign place={place}/>
      <Yard place={place}/>
    }
  </div>
}

view Yard(place: Place) {
  live is_next =
    game.ride.rider.place.neighbors().has(place) and game.ride.rider.has_time_for(place)

  <Pin at={yard(place)}>
    <button
      class="plain yard"
      class.next={@is_next}
      tabindex={if @is_next { 0 } else { -1 }}
      aria-label="Ride to {place.phrase}"
      on.click={game.ride_to(place)}
    ></button>
  </Pin>
}

table signpost(place: Place) -> Point {
  :home    => Point(112, 616)
  :bakery  => Point(82, 190)
  :green   => Point(398, 282)
  :school  => Point(385, 654)
  :stores  => Point(168, 72)
  :church  => Point(612, 372)
  :mill    => Point(660, 650)
  :station => Point(722, 54)
  :barn    => Point(944, 422)
  :farm    => Point(942, 160)
}

view Sign(place: Place) {
  <Pin at={signpost(place)}>
    <div class="sign">
      {place.title}
      for errand in Errand.all {
        if errand.source == place and game.is_waiting(errand) {
          <span
            class.shut={not errand.is_open(game.ride.rider.time)}
            title="{errand.title}, {hours(errand)}"
          >
            <Token errand={errand}/>
          </span>
        }
      }
    </div>
  </Pin>
}
