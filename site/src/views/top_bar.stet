import icons { Icon }
import ../desk { Mode }

pub view TopBar() {
  <header class="top-bar dark">
    <h1><Icon name={icons.plane_takeoff}/><span>"Turnaround Clock"</span></h1>
    <div class="segmented" role="group" aria-label="Shift">
      for mode in Mode.all {
        <button aria-pressed={desk.mode == mode} on.click={desk.switch_to(mode)}>
          {mode.label}
        </button>
      }
    </div>
    <p class="wall-clock" aria-label="Time now">{desk.clock.show(desk.now)}</p>
    <button
      class="ghost"
      aria-label="Undo"
      disabled={not desk.can_undo}
      on.click={desk.undo_last()}
    >
      <Icon name={icons.undo_2}/><span class="wide-only">"Undo"</span>
    </button>
  </header>
}
