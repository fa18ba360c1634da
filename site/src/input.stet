// Turns keys and fingers into the climber's controls.
import ./climber { Controls }

pub type Move = left | right | haul | pay_out | kick | clip | flick

// A key goes by its place, and a finger or a mouse by the browser's number for it.
pub type Source = key(code: Text) | pointer(id: Int)

// What each key or finger is holding down, so that two of them can hold the same move.
var held = Map<Source, Move>()

// A tap can be over before the next tick, so it's kept until a tick has used it.
var tapped = Set<Move>()

pub fn move_for(event: KeyEvent) -> Move? {
  by_place = move_at(event.code)
  if by_place is none { move_typed(event.key) } else { by_place }
}

// The page names these letters, so the keys that type them work, unless their places have moves.
table move_typed(key: Str) -> Move? {
  "c" or "C" => :clip
  "q" or "Q" => :flick
  else       => none
}

// Keys go by where they are, so that W, A, S and D are together on any keyboard.
table move_at(code: Str) -> Move? {
  "ArrowLeft" or "KeyA"  => :left
  "ArrowRight" or "KeyD" => :right
  "ArrowUp" or "KeyW"    => :haul
  "ArrowDown" or "KeyS"  => :pay_out
  "Space"                => :kick
  "KeyC" or "KeyE"       => :clip
  "KeyQ"                 => :flick
  else                   => none
}

pub fn press(source: Source, move: Move) {
  @held[source] = move
  @tapped.add(move)
}

pub fn release(source: Source) { _ = @held.swap_remove(source) }

pub fn release_all() {
  @held = Map()
  @tapped = Set()
}

pub fn is_held(move: Move) -> Bool { @held.any((_, other) => other == move) }

pub fn is_pointer_down() -> Bool { @held.any((source, _) => source is :pointer(_)) }

fn is_on(move: Move) -> Bool { is_held(move) or @tapped.has(move) }

fn axis(backward: Move, forward: Move) -> climber.Axis {
  if is_on(forward) == is_on(backward) { 0 } else if is_on(forward) { 1 } else { -1 }
}

// The controls for one tick. A held clip or flick acts once, or it would go on undoing clips.
pub fn next_controls() -> Controls {
  controls = Controls {
    run: axis(:left, :right),
    feed: axis(:haul, :pay_out),
    kick: is_on(:kick),
    clip: @tapped.has(:clip),
    flick: @tapped.has(:flick),
  }

  if @tapped.size > 0 { @tapped = Set() }
  controls
}
