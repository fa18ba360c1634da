// The title, and the menu that shows while the game is paused.
import widgets/dialog
import ./cliff { Cliff }
import ./coast { cliffs }
import ./figures { Chough }
import ./game
import ./keys
import ./logbook { Best }
import ./naming
import ./place { Place }
import ./report { StarRow }
import ./survey
import ./uncharted { Grade, Number, grade_of }

fn size_of(cliff: Cliff) -> Text { "{cliff.depth / 100} m, {cliff.nests.size} nests" }

// A screen reader says a button's label in place of all that's in it.
fn label_of(name: Str, detail: Str, best: Best?) -> Text {
  var label = "{name}, {detail}, {best?.stars else 0} of 3 stars"
  if best is some(record) { label.add(", best time {survey.clock(record.ticks)}") }
  label
}

pub view Title() {
  live suggested = game.logbook.suggested()

  <section class="title" aria-label="Choose a cliff">
    <header>
      <svg viewBox="-90 -100 195 118" aria-hidden="true"><Chough/></svg>
      <h1>"Down Past the Choughs"</h1>
    </header>
    <p class="pitch">
      "Bound down a sea cliff and count the nests of the red-billed crow. Mind your rope: all of it swings when you do."
    </p>
    <ol>
      for i, cliff in cliffs key i {
        <li>
          <CliffButton
            place={:charted(i)}
            name={cliff.name}
            detail={size_of(cliff)}
            autofocus={i == @suggested}
          >
            {i + 1}
          </CliffButton>
        </li>
      }
    </ol>
    <p class="aside">"Pick a cliff to begin. And it's pronounced " <i>"chuff"</i> "."</p>
    <UnchartedCoast/>
  </section>
}

// The children go on a swatch of the cliff's colors.
view CliffButton(place: Place, name: Str, detail: Str, children: view(), ...button) {
  live best = game.logbook.best_on(place)

  <button
    class="plain cliff"
    aria-label={label_of(name, detail, @best)}
    on.click={game.start(place)}
    ...
  >
    <span class="swatch cliff-{place.light()} stone-{place.stone()}">children()</span>
    <span class="name">
      {name}
      <small>{detail}</small>
    </span>
    <span class="record">
      <StarRow stars={@best?.stars else 0}/>
      if @best is some(best) { <small class="best">{survey.clock(best.ticks)}</small> }
    </span>
  </button>
}

// A screen reader and a phone's Find get only the rows that are drawn, so a list is drawn whole
// until taking it away would hold up the start of a cliff.
const longest_whole_list = 300

view UnchartedCoast() {
  live starred = game.logbook.starred()

  <section class="coast" aria-labelledby="coast-heading">
    <h2 id="coast-heading">"Uncharted coast"</h2>
    <div class="ways">
      <button class="primary today" on.click={game.start_todays()}>"Today's cliff"</button>
      for grade in Grade.all {
        <button on.click={game.start_graded(grade)}>{grade.label}</button>
      }
    </div>
    <NumberForm/>
    if not @starred.is_empty() {
      <h3 id="starred-heading">"Starred"</h3>
      <ol class="starred" aria-labelledby="starred-heading">
        if @starred.size <= longest_whole_list {
          for number in @starred { <StarredRow number={number}/> }
        } else {
          for number in @starred row_height 58 { <StarredRow number={number}/> }
        }
      </ol>
    }
  </section>
}

view StarredRow(number: Number) {
  <li>
    <CliffButton
      place={:uncharted(number)}
      name={naming.name_of(number)}
      detail={grade_of(number).label}
    ></CliffButton>
  </li>
}

view NumberForm() {
  var typed = ""
  live is_refused = game.refusals > 0

  <form on.submit={game.start_numbered(@typed)}>
    <label for="cliff-number">"Cliff number"</label>
    <input
      id="cliff-number"
      inputmode="numeric"
      enterkeyhint="go"
      autocomplete="off"
      aria-invalid={@is_refused}
      aria-describedby={if @is_refused { "refusal" }}
      value={edit @typed}
    />
    <button>"Start"</button>
  </form>

  // With a new key, a screen reader says it again.
  if @is_refused { <Refusal key={game.refusals}/> }
}

// On a small screen, this would be below the part of the title that shows.
view Refusal() {
  task show { Window.scroll_into_view("refusal") }

  <p id="refusal" class="refusal" role="alert">{uncharted.refusal}</p>
}

pub view Paused() {
  <dialog.Dialog
    class="paused"
    aria-label="Paused"
    on.close={game.resume()}
    on.keydown={keys.key_down(event)}
  >
    <h2>"Hanging about"</h2>
    <p>{game.descent.cliff.advice}</p>
    <div class="stack">
      <button class="primary" autofocus on.click={game.resume()}>"Carry on"</button>
      <button on.click={game.restart()}>"Start from the top"</button>
      <button on.click={game.watch_warden()}>"Watch the warden"</button>
      <button on.click={game.show_title()}>"All cliffs"</button>
    </div>
  </dialog.Dialog>
}
