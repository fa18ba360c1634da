// A press is judged by when it began, however long it's held. A key from an earlier screen does
// nothing on this one. And since a survey comes while the player is still working the controls, no
// press that begins before its first second is over can take it away.
import widgets/dialog
import ./game { Screen }
import ./input

const survey_guard_time = 1s

var is_guard_over = false
pub live is_survey_guarded = game.screen == :survey and not @is_guard_over

// Whether the latest finger or mouse press began too early for the survey.
var is_pointer_early = false

task guard_survey {
  restart on game.screen

  @is_guard_over = false
  if game.screen != :survey { return }
  @is_pointer_early = input.is_pointer_down()
  await sleep(survey_guard_time)
  @is_guard_over = true
}

type Start = on_another_screen | too_early | in_time

// The screen that was showing when a key last went down, and the keys that have gone down on it.
var keyed_screen = Screen.title
var key_starts = Map<Text, Start>()

fn start_of(event: KeyEvent) -> Start {
  if event.repeat { return @key_starts.get(event.code) else :on_another_screen }
  if @is_survey_guarded { :too_early } else { :in_time }
}

// This has to hear every keydown. It keeps the browser from pressing, closing or scrolling anything
// for a key that shouldn't act.
pub fn key_down(event: KeyEvent) {
  if @keyed_screen != game.screen { @key_starts = Map() }
  @keyed_screen = game.screen
  start = start_of(event)
  @key_starts[event.code] = start
  match start {
    :on_another_screen => event.prevent_default()
    // Any other early key can still scroll the survey.
    :too_early => if event.key == "Escape" { event.prevent_default() }
    :in_time => {}
  }
}

// The browser can also ask to close this with no key, as it does for Android's Back button.
pub view SurveyDialog(on.close, children: view(), ...dialog) {
  <dialog.AlertDialog
    on.close={if not @is_survey_guarded { on.close() }}
    on.pointerdown={@is_pointer_early = @is_survey_guarded}
    ...
  >
    children()
  </dialog.AlertDialog>
}

// Every button on a survey has to be one of these.
pub view SurveyButton(on.press, children: view(), ...button) {
  <button
    disabled={@is_survey_guarded}
    on.keydown={if start_of(event) == :too_early { event.prevent_default() }}
    // A key or a screen reader makes a click that has no count.
    on.click={if event.click_count == 0 or not @is_pointer_early { on.press() }}
    ...
  >
    children()
  </button>
}
