// These tests run the real main on a simulated machine.
import server/scenarios { becomes_true, run_command, start_command }
import ./geometry { all_squares }
import ./helpers { played }
import ./narration { help, how_to_move }
import ./pond { Pond }
import ./start { starting_pond }

const easy_game = "--seed 1 --level easy"
const farewell = "You leave the rehearsal, with the game unfinished.\n"
const your_prompt = "Trial after 0 moves. Your move, or hint, back, keep or drop?\n"
const its_prompt = "Trial after 1 move. The computer's move, or hint, back, keep or drop?\n"

fn with_tool(scene: fn()) { scenarios.run(main, autostart: false, scene) }

// What the program prints, in a run that has to exit cleanly.
fn transcript(arguments: Str, input: [u8] = []) -> Text {
  run = run_command(arguments, input: input)
  expect run.exit_code == 0 and run.stderr == ""
  run.stdout
}

// What the program says against a command line that it has to refuse.
fn refusal_of(arguments: Str) -> Text {
  run = run_command(arguments)
  expect run.exit_code == 2 and run.stdout == ""
  run.stderr
}

fn expect_advice_on_quotes(arguments: Str) {
  expect refusal_of(arguments)
    == "rods: a --start list with spaces needs quotes, as in --start '2e3, Xc4' (see --help)\n"
}

// What follows each real prompt, in an easy game.
fn replies(input: [u8]) -> List<Text> {
  transcript(easy_game, input)
    .split_text("Your move?\n")
    .map(part => copy part)[1..]
    .map(part => copy part)
}

fn moves_told(output: Str) -> List<Text> {
  output.lines().filter(line => line.contains(" glides ")).map(line => copy line)
}

fn real_moves(output: Str) -> List<Text> {
  moves_told(output).filter(line => not line.starts_with("Tried: "))
}

// How the computer's choice for `side` is told, worked out without main.
fn choice_told(pond: Pond, side: Side, level: Level, seed: Int) -> Text {
  var after = copy pond, rng = random.new(seed)
  choice = opponent.choose(pond, side, level, edit rng) else panic("the side has a move")
  after.play(choice)
  narration.describe_move(pond, choice, after)[0]
}

// Whole sessions

// Each has a command line, and then all that's printed, with "> " before the lines that are typed.
const sessions = embed "sessions/"

test "the owner's sessions are played out to the letter" with scenarios {
  (_, bytes) = sessions[each(0..sessions.size)]
  lines = bytes.utf8_lossy().lines().map(line => "{line}\n")
  input = lines.filter(line => line.starts_with("> ")).map(line => copy line[2..]).join("")
  stdout = lines[1..].filter(line => not line.starts_with("> ")).join("")
  with_tool(() => {
    expect transcript(lines[0].trim_prefix("$ rods ").trim(), input) == stdout
  })
}

test "typing every move over and over plays a game to its end" with scenarios {
  round =
    ["1", "2", "3"].map(label => all_squares.map(to => "{label}{to.name()}\n").join("")).join("")
  with_tool(() => {
    output = transcript("{easy_game} {each("", "--second")}", round.repeat(30))
    expect output.lines().last()?.starts_with("Nobody can move, and the drums stop.") == true
  })
}

// Levels and seeds

test "each level is played and hinted when it's asked for, and normal is the default"
    with scenarios {
  set_time_limit(120s)
  seed = 1
  [easy, normal, hard] = Level.all.map(level => choice_told(played("1c3"), :computer, level, seed))
    else panic("three levels")

  // Each level has its own reply to this opening, so one can't pass for another.
  expect easy != normal and normal != hard and hard != easy
  with_tool(() => {
    for (option, reply) in [
      ("--level easy", easy),
      ("--level normal", normal),
      ("--level hard", hard),
      ("", normal),
    ] {
      expect moves_told(transcript("--seed {seed} {option}", "1 c3\n"))[1] == reply
      hinted = transcript("--seed {seed} {option}", "try 1 c3\nhint\n")
      expect moves_told(hinted)[1] == "Tried: {reply}"
    }
  })
}

test "an unknown level is refused" with scenarios {
  with_tool(() => { expect refusal_of("--level unfair").contains("--level") })
}

// Several replies to this opening are nearly equal.
test "a seed repeats a game, and games differ with other seeds or none" with scenarios {
  with_tool(() => {
    var seeded = Set<Text>(), unseeded = Set<Text>()
    for seed in -5..5 {
      output = transcript("--level easy --seed {seed}", "2 e3\n")
      expect moves_told(output)[1] == choice_told(played("2e3"), :computer, :easy, seed)
      seeded.add(output)
      unseeded.add(transcript("--level easy", "2 e3\n"))
    }

    expect seeded.size > 1 and unseeded.size > 1
  })
}

// Starts

test "--help shows --start, and a second one adds to the first" with scenarios {
  with_tool(() => {
    expect transcript("--help").contains("\n  --start LIST ")
    expect transcript("{easy_game} --start 2e3 --start Xc4")
      == transcript("{easy_game} --start 2e3,Xc4")
  })
}

test "a start that can't be used is refused with one line, and no game" with scenarios {
  with_tool(() => {
    for (list, problem) in [
      ("''", "needs at least one farmer and square, as in 2e3,Xc4"),
      ("2e3,Xc7", "has Xc7, which isn't a farmer and a square of the pond"),
      ("e3", "has e3, which isn't a farmer and a square of the pond"),
      ("2e3,", `has "", which isn't a farmer and a square of the pond`),
      ("2e3,2e4", "names 2 twice"),
      ("2e3 --start 2e4", "names 2 twice"),
      ("2c1", "would have both X and 2 on c1"),
      ("1c1", "would have both 1 and X on c1"),
      ("Xe2,2c2", "would make the rods of X and 2 cross or touch"),
      ("2c2,Xe2", "would make the rods of X and 2 cross or touch"),
    ] {
      expect refusal_of("--start {list}") == "rods: --start {problem} (see --help)\n"
    }
  })
}

test "a list that lacks its quotes is refused with advice, as is any stray word" with scenarios {
  with_tool(() => {
    expect_advice_on_quotes("--start 2e3, Xc4")
    expect_advice_on_quotes("--start 2 e3 --seed 1")
    expect_advice_on_quotes("hard")
  })
}

test "wherever a list has spaces, the advice is given, and it works" (spaces: [Bool; 6])
    with scenarios {
  var list = "2"
  for i, letter in "e3,Xc4".char_list() {
    list.add(if spaces[i] { " {letter}" } else { "{letter}" })
  }

  with_tool(() => {
    if list.has(' ') {
      expect_advice_on_quotes("--start {list} {each("", "--second")}")
    }

    expect transcript("{easy_game} --start '{list}'") == transcript("{easy_game} --start 2e3,Xc4")
  })
}

// Real moves and passes

test "a move is answered by the computer's" with scenarios {
  with_tool(() => {
    expect replies("2 e3\n")[0]
      .starts_with("Your 2 glides from e1 to e3, and plants 2 squares.\nThe computer's ")
    expect replies("e3\n") == replies("2 e3\n")
    expect transcript("{easy_game} --second").contains("quit.\nThe computer's ")
  })
}

table Mistake | line: Str | reply: Str {
  planted     | "2 e1"    | "2 can't move to e1: it's already planted."
  crooked     | "2 f3"    | "2 can't move to f3: farmers glide along a row, a column or a diagonal."
  far         | "2 e4"    | "2 can't move to e4: this move can be at most 2 squares long."
  rival       | "x c2"    | "X is the computer's farmer. Yours are 1, 2 and 3."
  ambiguous   | "c3"      | "Which farmer? Type 1 c3 or 2 c3."
  nobody      | "f6"      | "None of your farmers can reach f6."
  back        | "back"    | "There's no trial. Type try to begin one."
  keep        | "keep"    | "There's no trial. Type try to begin one."
  drop        | "drop"    | "There's no trial. Type try to begin one."
  nonsense    | "2 e9"    | "Type a farmer and a square, as in 2 e3, or else try 2 e3, look, help or quit."
}

test "a mistake is explained, and costs nothing" with scenarios {
  mistake = each(Mistake.all)
  with_tool(() => {
    expect replies("{mistake.line}\n2 e3\n") == ["{mistake.reply}\n"] + replies("2 e3\n")
  })
}

test "an opener with no move is passed over once, however long its rival plays on" with scenarios {
  with_tool(() => {
    yours = transcript("{easy_game} --second --start 1j2,Xk2,2h1,Yi1,3j1", "1 i2\n")
    expect yours.lines()[3] == narration.describe_pass(:computer)
    expect yours.count("has no move") == 1 and moves_told(yours).size == 1

    its = transcript("{easy_game} --start Xb1,2a2,Yb2,3a3,Zb3")
    expect its.lines()[3] == narration.describe_pass(:human)
    expect its.count("have no move") == 1 and moves_told(its).size > 1
  })
}

test "a stuck side that shouldn't open isn't passed over until its turn comes" with scenarios {
  with_tool(() => {
    output = transcript("{easy_game} --start 1j2,Xk2,2h1,Yi1,3j1", "1 i2\n")
    expect output.count("has no move") == 1
    expect output.contains("and plants 1 square.\n{narration.describe_pass(:computer)}\n")
  })
}

// Other commands

test "look draws the pond again" with scenarios {
  with_tool(() => {
    expect transcript(easy_game, "look\n").count("the screen") == 2
  })
}

test "help is printed when it's asked for" with scenarios {
  with_tool(() => { expect replies("help\n") == ["{help}\n", farewell] })
}

test "help explains each command" {
  word = each("2 e3", "look", "help", "quit", "try", "hint", "back", "keep", "drop")
  expect help.contains("\n  {word} ")
}

test "all that help prints fits a window of 80 by 24, with the prompt" with scenarios {
  with_tool(() => {
    printed = replies("help\n")[0]
    expect printed.count("\n") <= 22
    expect printed.lines().all(line => line.char_count() <= 80)
  })
}

test "quit and the end of input leave the game" with scenarios {
  with_tool(() => {
    expect replies("") == [farewell]
    expect replies("quit\n2 e3\n") == [farewell]
  })
}

// Input and output

// sessions/negative_seed.txt has all that's printed for the plain lines.
test "a line may end with CR LF, and the last needs no ending" with scenarios {
  with_tool(() => {
    expect transcript("--seed -7", "2 f3\r\nf6\r\n2\u{a0}E3\r\n\r\n3 i5\r\n3 k3")
      == transcript("--seed -7", "2 f3\nf6\n2\u{a0}E3\n\n3 i5\n3 k3\n")
  })
}

test "bad bytes are just a line that isn't understood" with scenarios {
  with_tool(() => {
    expect replies([0xff, 0x1b, 0, '\r', '\n']) == ["{how_to_move}\n", farewell]
  })
}

test "it answers as it goes, in color only on a terminal that wants it" with scenarios {
  with_tool(() => {
    process = start_command("--level easy", has_terminal: true)
    expect becomes_true(1s, () => process.stdout().contains("Your move?"))
    expect process.stdout().contains("\u{1b}[")
    process.type_text("quit\r")
    expect process.wait_for_exit(1s) == 0

    // An empty NO_COLOR doesn't count as set.
    colored = start_command("NO_COLOR=", has_terminal: true)
    colored.type_text("quit\r")
    expect colored.wait_for_exit(1s) == 0
    expect colored.stdout().contains("\u{1b}[")

    plain = start_command(each("NO_COLOR=1", "TERM=dumb"), has_terminal: true)
    plain.type_text("quit\r")
    expect plain.wait_for_exit(1s) == 0
    expect not plain.stdout().contains("\u{1b}")
    expect not transcript(easy_game).contains("\u{1b}")
  })
}

// Trials

test "a trial stays begun if its first move is refused" with scenarios {
  with_tool(() => {
    expect replies("try 2 e4\n") == ["{Mistake.far.reply}\n{your_prompt}{farewell}"]
  })
}

test "a try that isn't understood begins a trial, with no picture" with scenarios {
  with_tool(() => {
    expect replies("try e9\n") == ["{how_to_move}\n{your_prompt}{farewell}"]
    expect replies("try e9\ndrop\n2 e3\n")[1..] == replies("2 e3\n")
  })
}

test "in a trial, a square alone means the due side's farmer" with scenarios {
  with_tool(() => {
    expect replies("try e3\nc4\n") == replies("try 2 e3\nX c4\n")
    expect replies("try e3\ni3\n")[0]
      .ends_with("{its_prompt}Which farmer? Type Y i3 or Z i3.\n{its_prompt}{farewell}")
  })
}

test "try and help within a trial" with scenarios {
  with_tool(() => {
    expect replies("try e3\ntry\ntry c4\n") == replies("try e3\nlook\nc4\n")
    expect replies("try\nhelp\n")[0].ends_with("{your_prompt}{help}\n{your_prompt}{farewell}")
  })
}

test "quit changes nothing in a trial, however it began and however often it's typed"
    with scenarios {
  reminder = "This is a trial. Type drop to end it, and then quit to leave the game.\n{its_prompt}"
  opening = each("try e3", "hint")
  with_tool(() => {
    expect transcript(easy_game, "{opening}\nq\nquit\nq\nkeep\n")
      == transcript(easy_game, "{opening}\nkeep\n")
        .replace(its_prompt, its_prompt + reminder.repeat(3))
  })
}

test "only keep makes a tried move, and only one that still stands" with scenarios {
  with_tool(() => {
    expect replies("try e3\nc4\nkeep\n")[0].ends_with(replies("e3\n")[0])
    for ending in ["", "quit\n", "drop\n", "back\nkeep\n", "drop\nkeep\n", "drop\ntry\nkeep\n"] {
      expect moves_told(transcript(easy_game, "try e3\n{ending}"))
        == ["Tried: Your 2 glides from e1 to e3, and plants 2 squares."]
    }
  })
}

table Aside | line: Str {
  hint      | "hint"
  back      | "back"
  look      | "try"
  yours     | "try 2 f2"
  its       | "y g2"
  square    | "j2"
  nonsense  | "undo"
}

test "trials between the real moves don't change the game" (seed: u8, asides: [[Aside; 4]; 3])
    with scenarios {
  var plain = "", studied = ""
  for i, real in ["1 a2\n", "2 e2\n", "3 i2\n"] {
    plain.add(real)
    studied.add("try\n{asides[i].map(aside => "{aside.line}\n").join("")}drop\n{real}")
  }

  with_tool(() => {
    expect real_moves(transcript("--level easy --seed {seed}", studied))
      == moves_told(transcript("--level easy --seed {seed}", plain))
  })
}

// Hints

test "a hint for the player is the computer's choice in their place, each time" with scenarios {
  seed = each(0..5)
  told = choice_told(starting_pond(), :human, :easy, seed)
  with_tool(() => {
    output = transcript("--level easy --seed {seed}", "hint\nback\nhint\nkeep\n")
    expect moves_told(output)[..3] == ["Tried: {told}", "Tried: {told}", told]
  })
}

test "a hint is named just above the prompt, where a small window still shows it" with scenarios {
  with_tool(() => {
    output = transcript("--seed 0", "try 1 c3\nhint\n")
    expect output.contains("\nThe hint was X f4.\nTrial after 2 moves.")
  })
}
