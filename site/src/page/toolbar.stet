// The controls under the picture.
import icons { Icon }
import extra/zoomable/buttons
import ../camera { closest_zoom }
import ../menu { Menu }
import ../plans { Plan }
import ./evening { Speed, Token }
import ./keys
import ./pointer

pub view Toolbar() {
  <div class="toolbar"><Launcher/><Pace/><Zoom/><FloorPlan/><StopAtBlunders/></div>
}

view Launcher() {
  <div class="group">
    <button class="primary" on.click={evening.launch(none)}>"Launch"</button>
    <select aria-label="Menu" value={evening.menu} on.change={evening.choose_menu(value)}>
      for menu in Menu.all {
        <option value={menu.name}>"{menu.title}, {menu.work} jobs"</option>
      }
    </select>
    <select aria-label="Token" value={evening.token} on.change={evening.choose_token(value)}>
      for token in Token.all {
        <option value={token.name}>{token.grains.with_commas()}" grains"</option>
      }
    </select>
  </div>
}

view Pace() {
  <div class="group">
    <button
      class="icon"
      aria-label={if evening.is_paused { "Play" } else { "Pause" }}
      on.click={evening.toggle_pause()}
    >
      <Icon name={if evening.is_paused { icons.play } else { icons.pause }}/>
    </button>
    <div class="segmented" role="group" aria-label="Speed">
      for speed in Speed.all {
        <button aria-pressed={speed == evening.speed} on.click={evening.choose_speed(speed)}>
          {speed.title}
        </button>
      }
    </div>
  </div>
}

view Zoom() {
  <div class="group zoom">
    <buttons.Buttons
      can_zoom_in={pointer.camera.zoom < closest_zoom}
      can_zoom_out={pointer.camera.zoom > 1}
      on.zoom={pointer.zoom_by(value)}
    />
  </div>
}

view FloorPlan() {
  <div class="group">
    <button
      data-tip="Put back the passage that was closed last"
      disabled={not evening.can_reopen}
      on.click={evening.reopen_passage()}
    >
      "Reopen"
    </button>
    <select
      aria-label="Floor plan"
      value={evening.plan}
      on.change={evening.start_afresh(value)}
      on.keydown={keys.press_on_floor_plan(event)}
    >
      for plan in Plan.all { <option value={plan.name}>{plan.title}</option> }
    </select>
    <button
      class="icon"
      aria-label="Start afresh"
      data-tip="Start afresh"
      on.click={evening.start_afresh(evening.plan)}
    >
      <Icon name={icons.rotate_ccw}/>
    </button>
    <label>
      <input
        type="checkbox"
        role="switch"
        data-tip="Guests come by themselves"
        checked={evening.settings.has_walk_ins}
        on.change={evening.allow_walk_ins(checked)}
      />
      "Walk-ins"
    </label>
  </div>
}

view StopAtBlunders() {
  <div class="group">
    <label>
      <input
        type="checkbox"
        role="switch"
        data-tip="Pause when the rival speaks too soon, and follow that banquet"
        checked={evening.stops_at_blunders}
        on.change={evening.stop_at_blunders(checked)}
      />
      "Stop at blunders"
    </label>
  </div>
}
