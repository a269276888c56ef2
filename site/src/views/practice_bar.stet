// The controls for the practice Saturday's clock.
import icons { Icon }
import widgets/dialog
import ../desk
import ../forms/form

pub view PracticeBar() {
  var is_playing = false
  var has_stand_in = true

  // Someone who's ticking for themselves needs longer minutes, and a form stops the clock.
  task play {
    run while @is_playing and form.shown is none

    while not desk.is_practice_over {
      await sleep(if @has_stand_in { 1s } else { 4s })
      desk.advance_practice(@has_stand_in)
    }

    @is_playing = false
  }

  action start_over() {
    skip if running

    @is_playing = false
    if await dialog.confirm(
      "Start the Saturday over?",
      detail: "Your practice ticks will be lost.",
      accept: "Yes, start over",
    ) {
      desk.restart_practice()
    }
  }

  <section class="practice-bar" aria-label="Practice">
    <p>
      if desk.is_practice_over {
        <b>"Every flight is away. "</b> "Pick one to see where its minutes went."
      } else {
        <b>"A made-up Saturday on a Greek island. "</b>
        "Tick the tasks yourself, or press Play and watch."
      }
    </p>
    <div class="controls">
      <button
        class="primary small play"
        disabled={desk.is_practice_over}
        on.click={@is_playing = not @is_playing}
      >
        if @is_playing {
          <Icon name={icons.pause}/> "Pause"
        } else {
          <Icon name={icons.play}/> "Play"
        }
      </button>
      <button class="small" on.click={desk.advance_practice(@has_stand_in)}>"+1 min"</button>
      <label>
        <input type="checkbox" role="switch" checked={edit @has_stand_in}/>"Tick for me"
      </label>
      <button class="ghost small" on.click={start_over()}>"Start over"</button>
    </div>
  </section>
}
