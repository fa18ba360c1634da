// The state of the game, and the loop that runs it.
import storage
import time
import ./announcer
import ./coast { cliffs }
import ./descent { Descent }
import ./input
import ./logbook { Best, Logbook }
import ./nest { ticks_per_second }
import ./news
import ./place { Place }
import ./survey
import ./uncharted { Grade }
import ./warden { Warden }

const tick_ms = 1000.0 / F64(ticks_per_second)

// A slow or hidden tab gets few frames, so a longer gap than this slows the game down.
const longest_frame_ms = 100.0

pub type Screen = title | climbing | paused | survey

pub var screen = Screen.title
pub var place = Place.charted(0)
pub var descent = Descent(cliffs[0])

// While there's a warden, the warden has the rope. That's always so behind the title.
var warden: Warden? = Warden()

pub live is_watching = @warden is not none

live saved = storage.slot("logbook", Logbook {})
pub live logbook = @saved.value

// Whether the survey that's showing went into the logbook.
pub var is_best = false

// How many bad numbers have been asked for since a cliff was last started.
pub var refusals = 0

live is_moving = match @screen {
  :title => not @prefers_stillness
  :climbing => true
  :paused | :survey => false
}

var prefers_stillness = Window.matches_media("(prefers-reduced-motion: reduce)")

fn begin(place: Place, screen: Screen, warden: Warden?) {
  // An uncharted cliff takes a moment to make, and a retry shouldn't wait for that.
  @descent = Descent(if place == @place { @descent.cliff } else { place.cliff() })
  @place = place
  @screen = screen
  @warden = warden
  input.release_all()
  announcer.forget_news()
  if screen == :climbing { @refusals = 0 }
}

pub fn start(place: Place) {
  begin(place, :climbing, none)
  announcer.warm_up()
}

pub fn restart() { start(@place) }

pub fn watch_warden() {
  begin(@place, :climbing, Warden())
  announcer.warm_up()
}

pub fn show_title() { begin(@place, :title, Warden()) }

pub fn start_todays() {
  today = time.date(Clock.now() + 1m * Window.utc_offset_minutes())
  start(:uncharted(uncharted.of_the_day(today)))
}

pub fn start_graded(grade: Grade) { start(:uncharted(@logbook.next_to_try(grade))) }

// A link gets here without a press, so the sound is left for the first control to set up.
pub fn start_numbered(text: Str) {
  if uncharted.parse(text) is some(number) {
    begin(:uncharted(number), :climbing, none)
  } else {
    @refusals += 1
  }
}

pub fn pause() {
  if @screen == :climbing { @screen = :paused }
  input.release_all()
}

pub fn resume() {
  if @screen == :paused { @screen = :climbing }
}

task run {
  run while @is_moving

  var last_frame = await Window.next_frame(), owed_ms = 0.0
  loop {
    now = await Window.next_frame()
    owed_ms += min(now - last_frame, longest_frame_ms)
    last_frame = now
    while owed_ms >= tick_ms and @screen != :survey {
      owed_ms -= tick_ms
      tick()
    }
  }
}

fn tick() {
  controls = if edit @warden is some(warden) {
    warden.decide(@descent)
  } else {
    input.next_controls()
  }

  // The clock doesn't start until the first move.
  if @descent.ticks == 0 and not controls.is_a_move() { return }
  happened = news.play_tick(edit @descent, controls)
  if @screen != :title {
    for item in happened { announcer.announce(item) }
  }

  if @descent.is_over() { reach_the_boat() }
}

fn reach_the_boat() {
  if @screen == :title {
    next = if @place is :charted(index) { (index + 1) % cliffs.size } else { 0 }
    begin(:charted(next), :title, Warden())
    return
  }

  @screen = :survey
  surveyed = @place
  attempt = Best { stars: survey.stars(@descent), ticks: u32(@descent.ticks) }
  @is_best = not @is_watching and @saved.change(book => book.enter_on(surveyed, attempt))
}

// A key that's let go in another window is never reported, so leaving pauses the game.
task pause_when_left {
  loop {
    await Window.wait_for(["blur"])
    pause()
  }
}
