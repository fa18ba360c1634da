import ./input { Move }

test "on any layout, six places keep their moves, and elsewhere only the key that types C clips" {
  places: List<(Text, Move)> = [
    ("KeyW", :haul), ("KeyA", :left), ("KeyS", :pay_out), ("KeyD", :right), ("KeyE", :clip),
    ("KeyC", :clip),
  ]

  var codes: List<Text> = ["Semicolon", "Comma", "Digit1"]
  var typed: List<Text> = [";", "ç", "Control"]
  for letter in "ABCDEFGHIJKLMNOPQRSTUVWXYZ".chars {
    codes.push("Key{letter}")
    typed.push("{letter}")
    typed.push("{letter}".lower_ascii())
  }

  for code in codes {
    for key in typed {
      move = input.move_for(KeyEvent { code, key })
      if places.first_where(place => place.0 == code) is some(place) {
        expect move == place.1
      } else if key.lower_ascii() == "c" {
        expect move == :clip
      } else {
        expect move is none
      }
    }
  }
}
