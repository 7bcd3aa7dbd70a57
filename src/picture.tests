import ./helpers { played, wander }

test "the picture shows rods, rice and reach" {
  expect draw(played("2e3 Yg4 2b6 Xb2 3k3 Yf5 3k6"), false) == [
    "    a    b    c    d    e    f    g    h    i    j    k",
    "6   2   (2)   2    2    2    ·    ·    3    3    3   (3)    ψ your rice: 13",
    "          ⠱⡀                                         ⡸      # its rice:  8",
    "5   2    2 ⠘⡄ ψ    ·    ·   [Y]   ·    ·    ·    3  ⢰⠁ψ",
    "            ⠈⢆               ⠘⡄                    ⢠⠃       2 in reach of (2)",
    "4   1    2    ⢣    ψ    ·    ·⢣   #    ·    3    ·⢀⠇  ψ     · out of reach",
    "               ⠱⡀             ⠘⡄                  ⡎",
    "3   1    2    · ⠘⡄ ·    ψ    · ⢣  #    3    ·    ⡜    ψ",
    "                 ⠈⢆            ⠘⡄               ⡸",
    "2   1   [X]   ·    ⢣    ψ    ·  ⢣ #    ·    ·  ⢰⠁ψ    ·",
    "          ⠱⡀        ⠱⡀          ⠘⡄            ⢠⠃",
    "1  (1)   1 ⠘⡄ #    · ⠘⡄ ψ    ·   ⢣#    ·    ψ⢀⠇  ·   [Z]",
    "    ⢸       ⠈⢆        ⠈⢆         ⠘⡄          ⡎        ⢸",
    "  ══1═════════X═════════2═════════Y═════════3═════════Z══   the screen",
  ]
}

test "each square is marked with its puppet, its rice, or just the farmers that can move to it" (
  choices: List<u8>,
) {
  pond = wander(choices)
  lines = draw(pond, false)
  for square in all_squares {
    around = lines[13 - 2 * square.row].pad_end(80)
      .char_list()[3 + 5 * square.column..6 + 5 * square.column]
    shown = around.filter(c => Int(c) < 0x2800 and c is not ' ' | '·').map(c => "{c}").join("")
    var expected = match pond.planter(square) {
      some(:human) => "ψ"
      some(:computer) => "#"
      none => ""
    }

    for farmer in Farmer.all {
      var trial = copy pond
      is_playable = {
        trial.play(Move { farmer, to: square })
        true
      } catch _ {
        false
      }

      if farmer.side == :human and is_playable { expected.add(farmer.label) }
      if pond.rod(farmer).tip == square { expected = puppet_mark(farmer) }
    }

    expect shown == expected
  }
}

test "color changes nothing else, and ends with its line" (choices: List<u8>) {
  pond = wander(choices)
  plain = draw(pond, false)
  for i, line in draw(pond, true) {
    var bare = copy line, last_code = "0m"
    for ink in Ink.all { bare = bare.replace("\u{1b}[0;{ink.color_code}m", "") }
    expect bare.replace("\u{1b}[0m", "").trim_end() == plain[i]
    if line.cut_last('\u{1b}') is (_, some(rest)) {
      last_code = rest.trim_prefix("[").trim_prefix("0;")
    }

    expect last_code.starts_with("0m")
    expect plain[i].char_count() < 80
  }
}
