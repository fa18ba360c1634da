// The title, and the menu that shows while the game is paused.
import widgets/dialog
import ./cliff { Cliff }
import ./coast { cliffs }
import ./figures { Chough }
import ./game
import ./keys
import ./logbook { Logbook }
import ./report { StarRow }
import ./survey
import ./uncharted

fn size_of(cliff: Cliff) -> Text { "{cliff.depth / 100} m, {cliff.nests.size} nests" }

// A screen reader says a button's label in place of all that's in it.
fn label_of(cliff: Cliff, book: Logbook) -> Text {
  var label = "{cliff.name}, {size_of(cliff)}, {book.stars(cliff.name)} of 3 stars"
  if book.bests.get(cliff.name) is some(best) {
    label.add(", best time {survey.clock(best.ticks)}")
  }

  label
}

pub view Title() {
  live suggested = cliffs.find_where(cliff => game.logbook.stars(cliff.name) < 2) else 0

  <section class="title" aria-label="Choose a cliff">
    <header>
      <svg viewBox="-90 -100 195 118" aria-hidden="true"><Chough/></svg>
      <h1>"Down Past the Choughs"</h1>
    </header>
    <p class="pitch">
      "Bound down a sea cliff and count the nests of the red-billed crow. Mind your rope: all of it swings when you do."
    </p>
    <ol>
      for i, cliff in cliffs key i {
        <li>
          <button
            class="plain cliff"
            aria-label={label_of(cliff, game.logbook)}
            autofocus={i == @suggested}
            on.click={game.start(:charted(i))}
          >
            <span class="swatch cliff-{i}">{i + 1}</span>
            <span class="name">
              {cliff.name}
              <small>{size_of(cliff)}</small>
            </span>
            <span class="record">
              <StarRow stars={game.logbook.stars(cliff.name)}/>
              if game.logbook.bests.get(cliff.name) is some(best) {
                <small class="best">{survey.clock(best.ticks)}</small>
              }
            </span>
          </button>
        </li>
      }
    </ol>
    <p class="aside">"Pick a cliff to begin. And it's pronounced " <i>"chuff"</i> "."</p>
    <UnchartedCoast/>
  </section>
}

view UnchartedCoast() {
  <section class="coast" aria-labelledby="coast-heading">
    <h2 id="coast-heading">"Uncharted coast"</h2>
    <NumberForm/>
  </section>
}

view NumberForm() {
  var typed = ""
  live is_refused = game.refusals > 0

  <form on.submit={game.start_numbered(@typed)}>
    <label for="cliff-number">"Cliff number"</label>
    <input
      id="cliff-number"
      inputmode="numeric"
      enterkeyhint="go"
      autocomplete="off"
      aria-invalid={@is_refused}
      aria-describedby={if @is_refused { "refusal" }}
      value={edit @typed}
    />
    <button>"Start"</button>
  </form>

  // With a new key, a screen reader says it again.
  if @is_refused { <Refusal key={game.refusals}/> }
}

// On a small screen, this would be below the part of the title that shows.
view Refusal() {
  task show { Window.scroll_into_view("refusal") }

  <p id="refusal" class="refusal" role="alert">{uncharted.refusal}</p>
}

pub view Paused() {
  <dialog.Dialog
    class="paused"
    aria-label="Paused"
    on.close={game.resume()}
    on.keydown={keys.key_down(event)}
  >
    <h2>"Hanging about"</h2>
    <p>{game.descent.cliff.advice}</p>
    <div class="stack">
      <button class="primary" autofocus on.click={game.resume()}>"Carry on"</button>
      <button on.click={game.restart()}>"Start from the top"</button>
      <button on.click={game.watch_warden()}>"Watch the warden"</button>
      <button on.click={game.show_title()}>"All cliffs"</button>
    </div>
  </dialog.Dialog>
}
