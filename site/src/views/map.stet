// The map is a pile of canvases, with the places' buttons and signs laid over them.
import ../drawing/layout { Point, yard }
import ../game
import ../my_tracks
import ../playback
import ../rules/almanac { hours }
import ../rules/errands { Errand }
import ../rules/village { Lane, Place }
import ./badges { Token, hours_in_words }
import ./names { LaneName }
import ./picture { Picture }
import ./pins { Pin, Warnings }

pub view VillageMap() {
  // A small map has room for the lanes' names or for its times and signs, and not for both.
  var shows_names = false

  <div class="village" class.by-name={@shows_names}>
    <div class="map">
      <Layers/>
      <div class="names">
        for lane in Lane.all { <LaneName lane={lane}/> }
      </div>
      <div class="notices">
        for place in Place.all { <Sign place={place}/> }
        if not game.is_supper { <Warnings/> }
      </div>
      if not game.is_supper {
        for place in Place.all { <Yard place={place}/> }
      }
    </div>
    <div class="switches">
      <label>
        <input
          type="checkbox"
          role="switch"
          checked={my_tracks.is_on}
          on.change={my_tracks.set(checked)}
        />
        "My tracks"
      </label>
      <label class="names-switch">
        <input type="checkbox" role="switch" checked={edit @shows_names}/>"Lane names"
      </label>
    </div>
  </div>
}

view Layers() {
  <Picture
    class="layer scenery"
    class.dusk={game.is_supper}
    subject={:scenery}
    role="img"
    aria-label="A map of the village"
  />
  <Picture
    id="tracks"
    class="layer"
    subject={:day(game.day, game.ride.legs, playback.playhead, my_tracks.is_on)}
    aria-hidden="true"
  />
  if game.remark is some(remark) and game.sketch is some(sketch) and not playback.is_playing {
    <Picture
      id="tracing"
      class="layer"
      subject={:tracing(remark.route, game.day, sketch.spot())}
      aria-hidden="true"
    />
  }
}

view Yard(place: Place) {
  live is_next =
    game.ride.rider.place.neighbors().has(place) and game.ride.rider.has_time_for(place)

  <Pin at={yard(place)}>
    <button
      class="plain yard"
      class.next={@is_next}
      tabindex={if @is_next { 0 } else { -1 }}
      aria-label="Ride to {place.phrase}"
      on.click={game.ride_to(place)}
    ></button>
  </Pin>
}

table signpost(place: Place) -> Point {
  :home    => Point(112, 616)
  :bakery  => Point(82, 190)
  :green   => Point(424, 272)
  :school  => Point(385, 654)
  :stores  => Point(168, 92)
  :church  => Point(626, 386)
  :mill    => Point(660, 650)
  :station => Point(722, 54)
  :barn    => Point(944, 422)
  :farm    => Point(942, 160)
}

view Sign(place: Place) {
  <Pin at={signpost(place)}>
    <div class="sign">
      {place.title}
      for errand in Errand.all {
        if errand.source == place and game.is_waiting(errand) and not game.is_supper {
          <span
            class.shut={not hours(game.week.number, errand).has(game.ride.rider.time)}
            title="{errand.title}, {hours_in_words(errand)}"
          >
            <Token errand={errand}/>
          </span>
        }
      }
    </div>
  </Pin>
}
