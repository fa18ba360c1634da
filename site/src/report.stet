// The finished survey.
import icons { Icon }
import widgets/dialog
import ./address
import ./chart { Chart, Traces }
import ./descent { Descent }
import ./game
import ./input
import ./keys
import ./nest { Watch }
import ./survey { Stars }

pub view Report(descent: Descent) {
  live stars = survey.stars(descent)
  live story = survey.rope_story(descent.rope)

  // A press that begins while the survey is guarded does nothing, however late it ends. So these
  // are the keys that last went down too early, and whether the latest finger or mouse press did.
  var early_keys = Set<Text>()
  var is_pointer_early = input.is_pointer_down()

  fn key_down(event: KeyEvent) {
    if not event.repeat { _ = @early_keys.swap_remove(event.code) }
    if game.is_survey_guarded { @early_keys.add(event.code) }
    if event.key == "Escape" { drop_if_early(event) }
    keys.key_down(event)
  }

  // This is just for Escape and for keys on a button, so that an early key can still scroll.
  fn drop_if_early(event: KeyEvent) {
    is_early = if event.repeat { @early_keys.has(event.code) } else { game.is_survey_guarded }
    if is_early { event.prevent_default() }
  }

  <dialog.AlertDialog
    class="report"
    aria-label="Survey"
    on.close={game.show_title()}
    on.keydown={key_down(event)}
    on.pointerdown={@is_pointer_early = game.is_survey_guarded}
  >
    <div class="pages">
      <figure>
        <div class="drawing">
          <Chart descent={descent} label="A map of the area that the rope swept">
            <Traces descent={descent}/>
          </Chart>
        </div>
        <figcaption>
          <span><i class="key-swept"></i>"Swept by the rope"</span>
          <span><i class="key-trail"></i>"Way down"</span>
          <span><b class="key-flushed">"✕"</b>"Flushed"</span>
          <small>"A kick can carry the rope over a nest without flushing its bird."</small>
        </figcaption>
      </figure>
      <div class="notes">
        <header>
          <p class="eyebrow">
            if game.is_watching { "The warden's survey" } else { "Chough survey" }
            if game.is_best { <span class="new-best">"Your best yet"</span> }
          </p>
          // The focus starts here, so that a key that's still held can't press a button.
          <h2 tabindex="-1" autofocus>{descent.cliff.name}</h2>
          <p class="verdict"><StarRow stars={@stars}/>{survey.verdict(@stars)}</p>
        </header>
        <dl class="figures">
          <Figure label="Counted" goal="★ every nest">
            "{descent.counted()} of {descent.watches.size}"
          </Figure>
          <Figure label="Flushed" goal="★★ and none">{descent.flushed()}</Figure>
          <Figure label="Time" goal="★★★ in {descent.cliff.par_seconds} s">
            {survey.clock(descent.ticks)}
          </Figure>
          <Figure label="Swept" goal="by the rope">"{descent.sweep.square_meters()} m²"</Figure>
        </dl>
        <ol class="nests">
          for i, watch in descent.watches key i { <Entry watch={watch} number={i + 1}/> }
        </ol>
        <p class="totals"><b>"In all: "</b>"{survey.totals(descent.watches)}."</p>
        <p class="story">
          <b>"The rope "</b>
          if @story.is_empty() {
            "hung from the stake all the way."
          } else {
            "{@story.join(", ")}."
          }
        </p>
      </div>
      <Choices
        is_good={@stars >= 2 and not game.is_watching}
        is_pointer_early={@is_pointer_early}
        on.keydown={drop_if_early(event)}
      />
    </div>
  </dialog.AlertDialog>
}

view Choices(is_good: Bool, is_pointer_early: Bool, ...footer) {
  live next = game.place.next()

  var copy_notice = ""

  // A key or a screen reader makes a click that has no count.
  fn is_meant(click: PointerEvent) -> Bool { click.click_count == 0 or not is_pointer_early }

  action copy_link() {
    skip if running

    @copy_notice = ""
    is_copied = await Clipboard.write(address.link())
    @copy_notice = if is_copied {
      "Link copied."
    } else {
      "The link wasn't copied. It's in the address bar."
    }
  }

  <footer ...>
    if game.place is :uncharted(_) {
      <div class="sharing">
        <p role="status">{@copy_notice}</p>
        <button
          class="ghost"
          disabled={game.is_survey_guarded}
          on.click={if is_meant(event) { copy_link() }}
        >
          <Icon name={icons.link}/>"Copy link"
        </button>
      </div>
    }
    <button
      class="ghost"
      disabled={game.is_survey_guarded}
      on.click={if is_meant(event) { game.show_title() }}
    >
      "All cliffs"
    </button>
    if not game.is_watching {
      <button
        class="ghost"
        disabled={game.is_survey_guarded}
        on.click={if is_meant(event) { game.watch_warden() }}
      >
        "Watch the warden"
      </button>
    }
    <button
      class.primary={not (is_good and @next is not none)}
      disabled={game.is_survey_guarded}
      on.click={if is_meant(event) { game.restart() }}
    >
      if game.is_watching { "My turn" } else { "Go again" }
    </button>
    if @next is some(next) {
      <button
        class.primary={is_good}
        disabled={game.is_survey_guarded}
        on.click={if is_meant(event) { game.start(next) }}
      >
        "Next cliff"
      </button>
    }
  </footer>
}

view Figure(label: Str, goal: Str, children: view()) {
  <div><dt>{label}</dt><dd class="amount">children()</dd><dd class="goal">{goal}</dd></div>
}

view Entry(watch: Watch, number: Int) {
  <li>
    <span class="badge-number" class.filled={watch.is_counted()}>{number}</span>
    <b class="nest-name">{watch.nest.name}</b>
    <span class="finding">{survey.finding(watch)}</span>
    if survey.disturbance(watch) is some(words) { <span class="disturbance">{words}</span> }
  </li>
}

pub view StarRow(stars: Stars) {
  <span class="stars" role="img" aria-label="{stars} of 3 stars">
    for i in 0..3 {
      <span class.earned={i < stars}><Icon name={icons.star}/></span>
    }
  </span>
}
