// The finished survey.
import icons { Icon }
import ./address
import ./chart { Chart, Traces }
import ./descent { Descent }
import ./game
import ./keys
import ./nest { Watch }
import ./presses { SurveyButton, SurveyDialog }
import ./survey { Stars }

pub view Report(descent: Descent) {
  live stars = survey.stars(descent)
  live story = survey.rope_story(descent.rope)

  <SurveyDialog
    class="report"
    aria-label="Survey"
    on.close={game.show_title()}
    on.keydown={keys.key_down(event)}
  >
    <div class="pages">
      <figure>
        <div class="drawing">
          <Chart descent={descent} label="A map of the area that the rope swept">
            <Traces descent={descent}/>
          </Chart>
        </div>
        <figcaption>
          <span><i class="key-swept"></i>"Swept by the rope"</span>
          <span><i class="key-trail"></i>"Way down"</span>
          <span><b class="key-flushed">"✕"</b>"Flushed"</span>
          <small>"A kick can carry the rope over a nest without flushing its bird."</small>
        </figcaption>
      </figure>
      <div class="notes">
        <header>
          <p class="eyebrow">
            if game.is_watching { "The warden's survey" } else { "Chough survey" }
            if game.is_best { <span class="new-best">"Your best yet"</span> }
          </p>
          // The focus starts here, so that a key that's still held can't press a button.
          <h2 tabindex="-1" autofocus>{descent.cliff.name}</h2>
          <p class="verdict"><StarRow stars={@stars}/>{survey.verdict(@stars)}</p>
        </header>
        <dl class="figures">
          <Figure label="Counted" goal="★ every nest">
            "{descent.counted()} of {descent.watches.size}"
          </Figure>
          <Figure label="Flushed" goal="★★ and none">{descent.flushed()}</Figure>
          <Figure label="Time" goal="★★★ in {descent.cliff.par_seconds} s">
            {survey.clock(descent.ticks)}
          </Figure>
          <Figure label="Swept" goal="by the rope">"{descent.sweep.square_meters()} m²"</Figure>
        </dl>
        <ol class="nests">
          for i, watch in descent.watches key i { <Entry watch={watch} number={i + 1}/> }
        </ol>
        <p class="totals"><b>"In all: "</b>"{survey.totals(descent.watches)}."</p>
        <p class="story">
          <b>"The rope "</b>
          if @story.is_empty() {
            "hung from the stake all the way."
          } else {
            "{@story.join(", ")}."
          }
        </p>
      </div>
      <Choices is_good={@stars >= 2 and not game.is_watching}/>
    </div>
  </SurveyDialog>
}

view Choices(is_good: Bool) {
  live next = game.place.next()

  var copy_notice = ""

  action copy_link() {
    skip if running

    @copy_notice = ""
    is_copied = await Clipboard.write(address.link())
    @copy_notice = if is_copied {
      "Link copied."
    } else {
      "The link wasn't copied. It's in the address bar."
    }
  }

  <footer>
    if game.place is :uncharted(_) {
      <div class="sharing">
        <p role="status">{@copy_notice}</p>
        <SurveyButton class="ghost" on.press={copy_link()}>
          <Icon name={icons.link}/>"Copy link"
        </SurveyButton>
      </div>
    }
    <SurveyButton class="ghost" on.press={game.show_title()}>"All cliffs"</SurveyButton>
    if not game.is_watching {
      <SurveyButton class="ghost" on.press={game.watch_warden()}>"Watch the warden"</SurveyButton>
    }
    <SurveyButton class.primary={not (is_good and @next is not none)} on.press={game.restart()}>
      if game.is_watching { "My turn" } else { "Go again" }
    </SurveyButton>
    if @next is some(next) {
      <SurveyButton class.primary={is_good} on.press={game.start(next)}>"Next cliff"</SurveyButton>
    }
  </footer>
}

view Figure(label: Str, goal: Str, children: view()) {
  <div><dt>{label}</dt><dd class="amount">children()</dd><dd class="goal">{goal}</dd></div>
}

view Entry(watch: Watch, number: Int) {
  <li>
    <span class="badge-number" class.filled={watch.is_counted()}>{number}</span>
    <b class="nest-name">{watch.nest.name}</b>
    <span class="finding">{survey.finding(watch)}</span>
    if survey.disturbance(watch) is some(words) { <span class="disturbance">{words}</span> }
  </li>
}

pub view StarRow(stars: Stars) {
  <span class="stars" role="img" aria-label="{stars} of 3 stars">
    for i in 0..3 {
      <span class.earned={i < stars}><Icon name={icons.star}/></span>
    }
  </span>
}
