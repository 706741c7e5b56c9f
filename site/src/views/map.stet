import browser
import ../drawing/layout { map_height, map_width }
import ../drawing/paint { fresh_pen, sharpness }
import ../drawing/scenery { draw_scenery }

pub view VillageMap() {
  <div class="map">
    <canvas
      id="scenery"
      width={map_width * sharpness}
      height={map_height * sharpness}
      role="img"
      aria-label="A map of the village"
      on.mount={if fresh_pen(element) is some(pen) { draw_scenery(pen) }}
    ></canvas>
  </div>
}
