import ./input { Move }

test "on any layout, seven places keep their moves, and elsewhere only C clips and only Q flicks" {
  places: List<(Text, Move)> = [
    ("KeyW", :haul), ("KeyA", :left), ("KeyS", :pay_out), ("KeyD", :right), ("KeyE", :clip),
    ("KeyC", :clip), ("KeyQ", :flick),
  ]

  var codes: List<Text> = ["Semicolon", "Comma", "Digit1"]
  var typed: List<Text> = [";", "ç", "Control"]
  for letter in "ABCDEFGHIJKLMNOPQRSTUVWXYZ".chars {
    codes.push("Key{letter}")
    typed.push("{letter}")
    typed.push("{letter}".lower_ascii())
  }

  for code in codes {
    for key in typed {
      move = input.move_for(KeyEvent { code, key })
      if places.first_where(place => place.0 == code) is some(place) {
        expect move == place.1
      } else if key.lower_ascii() == "c" {
        expect move == :clip
      } else if key.lower_ascii() == "q" {
        expect move == :flick
      } else {
        expect move is none
      }
    }
  }
}
