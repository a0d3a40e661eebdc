// Naming the decision and the voices, and which names the setup and /join accept.
import random
import server/scenarios { run_command }
import ./main { output_for, saved_script, with_tool }

test "a mistake in the setup is explained, and asked again" with scenarios {
  with_tool(() => {
    output = output_for("\nGo?\nCautious\n\n cautious\n/status\nA\u{1b}[D\nRestless\n\n")
    expect output.lines()[6..10] == [
      "A choir needs at least two voices.",
      "There's already a voice with that name.",
      "First name the decision and the voices, or /end to leave.",
      "That line has a control character in it, perhaps from an arrow key.",
    ]
    expect output.contains("A CHOIR OF ONE\nGo?\nVoices: Cautious, Restless\n")
  })
}

test "leaving during the setup prints no script" with scenarios {
  with_tool(() => {
    for input in ["", "/end\n", "Go?\nCautious\n"] {
      expect not output_for(input).contains("A CHOIR OF ONE")
    }
  })
}

// Each row has ways to type one part of a name. No two rows are the same part.
const name_parts: List<List<Text>> = [
  ["a", "A"],
  ["e", "E"],
  ["é", "É", "e\u{301}", "E\u{34f}\u{301}"],
  ["ė", "Ė", "e\u{307}"],
  ["i", "I", "ı", "İ", "I\u{307}", "I\u{200b}\u{307}"],
  ["í", "Í", "ı\u{301}", "İ\u{301}"],
  ["ị", "Ị", "ı\u{323}", "İ\u{323}", "I\u{323}\u{307}"],
  ["ş", "Ş", "s\u{327}"],
  ["ο", "Ο"],
  ["ό", "Ό"],
  ["2"],
  ["²"],
  ["--"],
  ["- -", "-\u{a0}-", "-\t \u{3000}-", "- \u{200b} -"],
]

const invisibles: List<Text> = [
  "\u{ad}",
  "\u{200b}",
  "\u{200d}",
  "\u{200f}",
  "\u{3164}",
  "\u{fe0f}",
  "\u{feff}",
  "\u{e0041}",
]

fn any_of(edit rng: random.Rng, ways: [Text]) -> Text { ways[rng.below(ways.size)] }

// One way to type the name that has these parts.
fn spelling(edit rng: random.Rng, parts: [Int]) -> Text {
  var typed = any_of(edit rng, invisibles) + " " + any_of(edit rng, invisibles)
  if not parts.is_empty() and rng.below(2) == 0 { typed = "" }
  for part in parts {
    typed += any_of(edit rng, name_parts[part])
    if rng.below(3) == 0 { typed += any_of(edit rng, invisibles) }
  }

  if rng.below(3) == 0 { typed += "\u{2003}" + any_of(edit rng, invisibles) }
  typed
}

test "a name is kept as it was typed, unless it's invisible or spells one that's taken" (seed: u32)
    with scenarios {
  var rng = random.new(seed), taken = List<List<Int>>(), kept: List<Text> = ["Bold", "Tired"]
  var typed = List<Text>(), invisible_count = 0, taken_count = 0
  for _ in 0..30 {
    parts = List.filled_by(rng.below(3), _ => rng.below(name_parts.size))
    name = spelling(edit rng, parts)
    typed.push(name)
    if parts.is_empty() {
      invisible_count += 1
    } else if taken.has(parts) {
      taken_count += 1
    } else {
      taken.push(parts)
      kept.push(name)
    }
  }

  joining = rng.below(typed.size + 1)
  lines = typed[..joining].map(name => "{name}\n").join("")
    + "\n"
    + typed[joining..].map(name => "/join {name}\n").join("")
  with_tool(() => {
    output = run_command("j", input: "Go?\nBold\nTired\n{lines}").stdout
    expect saved_script().contains("\nVoices: {kept.join(", ")}\n")
    expect output.count("There's already a voice with that name.") == taken_count
    expect output.count("That needs some words.") + output.count("Give the voice's name")
      == invisible_count
  })
}
