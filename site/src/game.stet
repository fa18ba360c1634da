// The state of the game, and the loop that runs it.
import ./climber { Controls }
import ./coast { cliffs }
import ./descent { Descent }
import ./input
import ./nest { ticks_per_second }

const tick_ms = 1000.0 / F64(ticks_per_second)

// A slow or hidden tab gets few frames, so a longer gap than this slows the game down.
const longest_frame_ms = 100.0

pub var cliff_index = 0
pub var descent = Descent(cliffs[0])

pub fn start(index: Int) {
  @cliff_index = index
  @descent = Descent(cliffs[index])
  input.release_all()
}

task run {
  run while not @descent.is_over()

  var last_frame = await Window.next_frame(), owed_ms = 0.0
  loop {
    now = await Window.next_frame()
    owed_ms += min(now - last_frame, longest_frame_ms)
    last_frame = now
    while owed_ms >= tick_ms {
      owed_ms -= tick_ms
      tick()
    }
  }
}

// The clock doesn't start until the player first moves.
fn tick() {
  controls = input.next_controls()
  if @descent.ticks > 0 or controls != Controls {} { @descent.advance(controls) }
}

// A key that's let go in another window is never reported.
task release_keys {
  loop {
    await Window.wait_for(["blur"])
    input.release_all()
  }
}
