// Times the knife's beats, on a machine that may hold the program up. A beat is a tick or the end
// of a rest.
//
// The library handles a due timer before the keys that are waiting, though they were pressed for
// the screen before it. So each beat is remembered, and is taken back if keys.stet then brings such
// a key.
import extra/term_ui as ui
import ./app { App }

const tick_time = 280ms
const rest_time = 1500ms

// A timer that's this late means that the program was held up.
const stall_time = 50ms

// Just after a stall, the library may not have read the waiting keys yet. It gets this long to.
const reading_time = 1ms

// How far the wait for one beat has got. Each stall moves it on a stage, so no run of stalls can
// make it last for ever.
type Stage = started | started_again | reading_keys

// When a beat happened, and the state before it.
data Beat { at: Duration, before: App }

pub type Pace {
  // Timers are named by this, so changing it starts a new one.
  timer_number: Int = 0,
  stage: Stage = :started,
  latest: Beat? = none,
}

pub fn Pace.new() -> Pace { Pace {} }

// Ticks or ends the rest when it's time. A timer runs only while the view asks for it, so the
// knife stands still during a pause or the help.
pub fn Pace.keep(edit self, edit state: App) {
  if not state.is_knife_running() { return @stop() }

  full_time = if state.phase == :resting { rest_time } else { tick_time }
  time = if @stage == :reading_keys { reading_time } else { full_time }
  is_due = ui.after("due {@timer_number}", time)
  has_stalled = ui.after("stall {@timer_number}", time + stall_time)
  if not is_due { return }

  match @stage {
    :started if has_stalled => @begin(:started_again)
    :started_again if has_stalled => @begin(:reading_keys)
    else => {
      @begin(:started)
      @play_beat(edit state)
    }
  }
}

// Forgets any stalls, so that there's a whole wait when the knife next runs. Calling it again
// changes nothing, so it needn't be inside a handler.
pub fn Pace.stop(edit self) {
  if @stage != :started { @begin(:started) }
}

// Ctrl-Z is a pause that ends at `fg`. The library's timers stand still until then, so the wait
// that begins here is still whole when the player comes back.
pub fn Pace.suspend(edit self, edit state: App) {
  _ = @take_back_unseen_beat(edit state)
  @begin(:started)
}

// If this key was waiting at a beat, this takes the beat back, calls `press`, and plays the beat
// again unless that has stopped the knife. For any other key, it returns false.
pub fn Pace.put_key_first(edit self, edit state: App, press: fn(edit App)) -> Bool {
  if not @take_back_unseen_beat(edit state) { return false }

  press(edit state)
  if state.is_knife_running() { @play_beat(edit state) }
  true
}

// A key that comes in the same instant as a beat was waiting, and the beat hasn't been drawn.
// Returns whether there was such a beat to take back.
fn Pace.take_back_unseen_beat(edit self, edit state: App) -> Bool {
  beat = @latest.take() else return false
  if beat.at != ui.elapsed() { return false }

  state = beat.before
  true
}

fn Pace.begin(edit self, stage: Stage) {
  @timer_number += 1
  @stage = stage
}

fn Pace.play_beat(edit self, edit state: App) {
  @latest = Beat { at: ui.elapsed(), before: state }
  if state.phase == :resting { state.end_rest() } else { state.tick() }
}
