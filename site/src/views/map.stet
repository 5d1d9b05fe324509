// The map of aims, with its axes and its legend.
import extra/zoomable/buttons
import ../game
import ../ghost
import ../logbook
import ../mapping
import ../paint/canvases { fresh_pen, size_of, watch_size }
import ../paint/dots { paint_dots }
import ../rules/aim { Aim }
import ../rules/chart {
  across_for, deepest_zoom, degrees_at, down_for, is_in_frame, place_of, speed_at, ticks,
}
import ../rules/fate { Fate, count_of, fate_of }
import ../rules/survey { survey_size }
import ../rules/wording { aim_text, figures_text }
import ./survey_buttons { SurveyButtons }

task paint {
  restart on size_of(:map), mapping.zoom, game.dots

  (pen, size) = await fresh_pen(:map) else return
  paint_dots(pen, size.x, mapping.zoom, game.dots, game.own_dots)
}

pub view AimMap() {
  <section class="map" aria-label="Map of aims">
    <div class="heading">
      <h2>"Map of aims"</h2>
      <span class="muted" id="throw-count">
        {game.throw_count.with_commas()} if game.throw_count == 1 { " throw" } else { " throws" }
      </span>
      <SurveyButtons/>
    </div>
    <div class="plot">
      <Axes/>
      <div class="frame">
        <Plot/>
        <Overlay/>
      </div>
    </div>
    <div class="key">
      <Legend/>
      <buttons.Buttons
        can_zoom_in={mapping.zoom.scale < deepest_zoom}
        can_zoom_out={mapping.zoom.scale > 1.0}
        on.zoom={mapping.zoom_by(value)}
      />
    </div>
  </section>
}

view Plot() {
  <canvas
    id="map"
    role="application"
    tabindex="0"
    aria-label="A dot for each throw. Plus and minus zoom, the arrows pan, and Enter replays the dot nearest to your aim."
    class.over-dot={mapping.hovered_dot is not none}
    class.zoomed={mapping.zoom.scale > 1.0}
    on.mount={watch_size(:map)}
    on.pointerdown={mapping.press(event)}
    on.pointermove={mapping.move(event)}
    on.pointerup={mapping.lift(event)}
    on.pointercancel={mapping.cancel(event)}
    on.pointerleave={mapping.leave()}
    on.wheel={mapping.turn_wheel(event)}
    on.keydown={mapping.press_key(event)}
  ></canvas>
}

view Axes() {
  <div class="speeds" aria-hidden="true">
    for i, speed in ticks(speed_at(0.96, mapping.zoom), speed_at(0.09, mapping.zoom)) key i {
      <span style.top="{down_for(speed, mapping.zoom) * 100.0}%">{speed}</span>
    }
    <b>"km/s"</b>
  </div>
  <div class="angles" aria-hidden="true">
    for i, degrees in ticks(degrees_at(0.05, mapping.zoom), degrees_at(0.95, mapping.zoom)) key i {
      <span style.left="{across_for(degrees, mapping.zoom) * 100.0}%">"{degrees}°"</span>
    }
  </div>
}

view Overlay() {
  if game.throw_count == 0 {
    <p class="welcome">
      "Every throw leaves one dot here, colored by how it ended. Survey makes {survey_size.with_commas()} throws at once."
    </p>
  }
  <Marker kind="crosshair" aim={game.aim}/>
  if ghost.dot is some(dot) { <Marker kind="ghost-mark" aim={dot.aim}/> }
  if logbook.dancing_dot is some(dot) { <Marker kind="dancing" aim={dot.aim}/> }
  if mapping.hovered_dot is some(dot) {
    <Marker kind="hovered" aim={dot.aim}/>
    <div class="readout">
      <p><strong>{fate_of(dot.ending).label}</strong>" {aim_text(dot.aim)}"</p>
      <p>{figures_text(dot.ending)}</p>
    </div>
  }
}

view Marker(kind: Literal, aim: Aim) {
  live place = place_of(aim, mapping.zoom)

  if is_in_frame(@place) {
    <div
      class="marker {kind}"
      style.left="{@place.x * 100.0}%"
      style.top="{@place.y * 100.0}%"
    ></div>
  }
}

view Legend() {
  <ul class="legend" aria-label="Endings">
    for fate in Fate.all {
      <li>
        <span class="swatch" style.background-color={fate.color}></span>
        "{fate.label} "
        <span class="muted">{count_of(fate, game.dots).with_commas()}</span>
      </li>
    }
  </ul>
}
