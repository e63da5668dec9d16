// These tests run the real main on a simulated machine.
import server/scenarios { CommandResult, read_file, run_command, write_file }
import ./wording { Name }

fn with_tool(scene: fn()) { scenarios.run(main, autostart: false, scene) }

// Returns why a command line is refused, having checked that it keeps rule 10, and that its story
// is refused too.
fn refusal_of(arguments: Str) -> Text {
  write_file("old.svg", "as it was")
  refused = run_command(arguments)
  expect refused.exit_code == 2 and refused.stdout == ""
  expect run_command("{arguments} --story") == refused
  for file in ["old.svg", "new.svg"] { expect run_command("{arguments} -o {file}") == refused }
  expect read_file("old.svg") == "as it was" and read_file("new.svg") is none
  refused.stderr
}

// Returns what `--story` prints for a shop, with these lines in place of the ones that were dealt.
// same_shop.tests pins the dealt stories.
fn story_with(name: Name, seed: Int, changed: [Str]) -> CommandResult {
  var lines = summary.write(Story(name, seed)).lines().map(line => "{line}\n")
  for line in changed {
    at = lines.find_where(dealt => dealt.cut(':').0 == line.cut(':').0) else panic("no such line")
    lines[at] = "{line}\n"
  }

  CommandResult { stdout: lines.join("") }
}

// The name, the seed and the file

test "the same name and seed give the same sheet, printed or saved" with scenarios {
  with_tool(() => {
    printed = run_command("Ada 7")
    expect printed.exit_code == 0 and printed.stdout.starts_with("<svg ")
    expect run_command("Ada 7 -o shop.svg") == CommandResult {}
    expect read_file("shop.svg") == printed.stdout
    expect run_command("Ada -7").stdout != printed.stdout
  })
}

test "the command draws the shop for just the name and the seed that it's given" with scenarios {
  with_tool(() => {
    story = Story("Zoë Finch", -9_007_199_254_740_993)
    arguments = "'Zoë Finch' -9007199254740993"
    expect run_command(arguments) == CommandResult { stdout: sheet.draw(story) }
    expect run_command("{arguments} --preview") == CommandResult { stdout: preview.draw(story) }
  })
}

test "no two parts of the sheet, or of the preview, have the same id" with scenarios {
  with_tool(() => {
    for arguments in [
      "Ada 7",
      "Ada 7 --preview",
      "Ada 7 --note ø --why ø",
      "Ada 7 --note ø --why ø --preview",
    ] {
      picture = run_command(arguments).stdout
      ids = picture.split_text(" id='").list()[1..].map(rest => rest.cut('\'').0)
      expect ids.size > 5 and ids.all(id => ids.count(other => other == id) == 1)
    }
  })
}

test "a bad command line is refused, with nothing drawn" with scenarios {
  with_tool(() => {
    for arguments in ["", "Ada", "Ada seven", "Ada 9223372036854775808", "' ' 1", "'A\u{7}' 1"] {
      result = run_command(arguments)
      expect result.exit_code == 2 and result.stdout == "" and result.stderr != ""
    }
  })
}

test "a name that can't be seen is refused" with scenarios {
  with_tool(() => {
    expect refusal_of("'\u{200b}\u{2800}' 7")
      == "pawnshop: NAME: must be one line of UTF-8 text, and not blank (see --help)\n"
  })
}

test "a file that can't be saved is reported" with scenarios {
  with_tool(() => {
    expect run_command("Ada 7 -o nowhere/shop.svg") == CommandResult {
      exit_code: 1,
      stderr: "pawnshop: \"nowhere/shop.svg\": no such file or folder\n",
    }
  })
}

// The story

test "the story is fifteen lines, printed or saved" with scenarios {
  story = """
    name: Ada Finch
    seed: 7
    ticket: 8858
    lent: 12s 9d
    bought: telescope
    why: The comet will not wait.
    note: Top shelf, out of the sun. Very small and quiet at noon.
    hat: flat-cap
    build: lanky
    outfit: jacket
    coat: green
    scarf: orange
    skin: brown
    face: spectacles
    height: 100

    """
  with_tool(() => {
    expect run_command("'Ada Finch' 7 --story") == CommandResult { stdout: story }
    expect run_command("'Ada Finch' 7 --story -o story.txt") == CommandResult {}
    expect read_file("story.txt") == story
  })
}

test "adding any of the story's last eleven lines, or all of them, draws the same file"
    with scenarios {
  set_time_limit(120s)
  command = each(
    "'Ada Finch' 7",
    "'Ada Finch' 72 --bought fiddle --hat sou-wester",
    "'Ada Finch' 10 --height 60",
    "'Ada Finch' 7 --note '-x-   Søren <3 ' --why ' Zoe\u{308}: 70!'",
  )
  with_tool(() => {
    drawn = run_command(command)
    story = run_command("{command} --story").stdout
    options: List<Text> = story.lines()[4..].map(line => {
      (label, some(value)) = line.cut_text(": ") else panic("no label")
      "--{label} \"{value}\""
    })

    expect drawn.exit_code == 0 and options.size == 11
    for added in options + [options.join(" ")] { expect run_command("{command} {added}") == drawn }
  })
}

test "the story can't be previewed" with scenarios {
  with_tool(() => {
    expect refusal_of("Ada 7 --story --preview").contains("--story can't be used with --preview")
  })
}

// Choices

// These are the owner's lists.
const choices: List<(Text, Text)> = [
  (
    "bought",
    "boots, fare, fiddle, spectacles, cake, canary, ring, medicine, telescope, teapot, tulips, oranges",
  ),
  ("hat", "bowler, top-hat, flat-cap, sou-wester, bobble-hat, bun, curls"),
  ("build", "lanky, middling, stout"),
  ("outfit", "overcoat, skirt, jacket"),
  ("coat", "blue, green, violet, rose"),
  ("scarf", "yellow, orange, white"),
  ("skin", "peach, brown"),
  ("face", "plain, spectacles, moustache, freckles"),
]

test "the help lists every option's words, and so does the refusal of any other" with scenarios {
  with_tool(() => {
    help = run_command("--help").stdout
    for (option, words) in choices {
      expect help.lines().any(line => line.contains("--{option} ") and line.contains("of {words})"))
      first = words.cut(',').0
      for word in ["pony", "", "0", "top_hat", "{first} ", first.upper_ascii(), "{first[..3]}"] {
        refusal = refusal_of("'Ada Finch' 7 --{option} '{word}'")
        expect refusal.contains("--{option}") and refusal.contains("of {words} (")
      }
    }
  })
}

test "each word of each option changes its own line of the story, and only what follows from it"
    with scenarios {
  with_tool(() => {
    dealt = run_command("'Ada Finch' 7 --story").stdout
    for (option, words) in choices {
      for word in words.split_text(", ") {
        story = run_command("'Ada Finch' 7 --story --{option} {word}").stdout
        expect story.lines().has("{option}: {word}")
        for line in story.lines() {
          label = line.cut(':').0
          expect dealt.lines().has(line)
            or label == option
            or (option == "bought" and label is "lent" | "why")
        }
      }
    }
  })
}

test "a purchase brings its loan and its reason, and the note follows the hat" with scenarios {
  with_tool(() => {
    expect run_command("'Ada Finch' 72 --bought fiddle --hat top-hat --story")
      == story_with("Ada Finch", 72, [
        "lent: 15s 6d",
        "bought: fiddle",
        "why: The tune would not leave.",
        "note: Shares a shelf with a bishop's. Waves at anyone in your hat.",
        "hat: top-hat",
      ])
    expect run_command("'Ada Finch' 10 --hat curls --story") == story_with("Ada Finch", 10, [
      "note: Sleeps under the cat. Waves at anyone in your scarf.",
      "hat: curls",
    ])
  })
}

test "a gift has what was chosen, and the rest as it was dealt" with scenarios {
  dealt = Story("Ada Finch", 7)
  gift = Story {
    ..dealt,
    customer: customer.Customer { ..dealt.customer, build: :stout, outfit: :skirt, hat: :bun },
    looks: portrait.Looks { coat: :violet, trim: :white, skin: :peach, feature: :spectacles },
    need: :cake,
    reason: "You are only seventy once.",
    pence_lent: 27,
    note: "Happy birthday, Gran! It saved you a slice.",
  }

  with_tool(() => {
    arguments = "'Ada Finch' 7 --bought cake --hat bun --build stout --outfit skirt"
      + " --coat violet --scarf white --skin peach"
      + " --note 'Happy birthday, Gran! It saved you a slice.' --why 'You are only seventy once.'"
    expect run_command("{arguments} -o gift.svg") == CommandResult {}
    expect read_file("gift.svg") == sheet.draw(gift)
  })
}

test "the last of a repeated option wins, wherever the options stand" with scenarios {
  with_tool(() => {
    story = Order { hat: :top_hat, coat: :rose }.fill(Story("Ada", 7))
    arguments = "--coat blue --hat pony Ada --coat rose 7 --hat top-hat"
    expect run_command(arguments) == CommandResult { stdout: sheet.draw(story) }
    expect run_command("--preview {arguments}") == CommandResult { stdout: preview.draw(story) }
  })
}

// The height

test "the help gives the range of heights, and so does the refusal of any other" with scenarios {
  with_tool(() => {
    help = run_command("--help").stdout
    expect help.lines().any(line => line.contains("--height ") and line.contains("60 to 100"))
    for value in [
      "59",
      "101",
      "72.5",
      "80%",
      "80.0",
      "",
      " 80",
      "0",
      "-80",
      "tall",
      "9".repeat(30),
    ] {
      expect refusal_of("'Ada Finch' 7 --height '{value}'")
        .contains("--height: has to be a whole number from 60 to 100")
    }
  })
}

test "any height changes just its own line of the story" with scenarios {
  with_tool(() => {
    for height in 60..=100 {
      expect run_command("'Ada Finch' 7 --height {height} --story")
        == story_with("Ada Finch", 7, ["height: {height}"])
    }
  })
}

test "a height combines with other choices, and the last one wins" with scenarios {
  story = story_with("Ada Finch", 10, [
    "lent: 4s 6d",
    "bought: boots",
    "why: School starts on Monday.",
    "height: 90",
  ])
  child = Order { bought: :boots, height: 90 }.fill(Story("Ada Finch", 10))
  command = "'Ada Finch' 10 --height {each("100", "tall")} --bought boots --height 90"
  with_tool(() => {
    expect run_command("{command} --story") == story
    expect run_command(command) == CommandResult { stdout: sheet.draw(child) }
    expect run_command("{command} --preview") == CommandResult { stdout: preview.draw(child) }
  })
}

// My name and my own words

test "words that a name couldn't have, or that are too long, are refused" with scenarios {
  long = "She had wanted one ever since the summer that the fair came to town, and nobody had ever thought to ask her about it."
  with_tool(() => {
    expect refusal_of("'Ada Finch' 7 --why '{long}'").contains("--why: too long")
    for option in ["--note", "--why"] {
      for text in [
        "{long} {long} {long}",
        "m".repeat(20),
        "影".repeat(10),
        "Congratulations\u{a0}everybody",
      ] {
        expect refusal_of("Ada 7 {option} '{text}'").contains("{option}: too long")
      }

      for text in ["", " ", "\u{200b}", "A\u{7}", "Dear\tGran", "Dear\u{2028}Gran"] {
        expect refusal_of("Ada 7 {option} '{text}'")
          == "pawnshop: {option}: must be one line of UTF-8 text, and not blank (see --help)\n"
      }
    }
  })
}

test "a reason may break at a hyphen, but one long word is refused" with scenarios {
  with_tool(() => {
    expect run_command("'Ada Finch' 7 --why 'For my great-grandmother.' --story")
      == story_with("Ada Finch", 7, ["why: For my great-grandmother."])
    expect refusal_of("'Ada Finch' 7 --why 'For my greatgreatgrandmother.'").contains("too long")
  })
}

test "my words may start with a dash, and only the last that I give count" with scenarios {
  with_tool(() => {
    story = Order { note: "--love, Al", why: "-x-" }.fill(Story("Ada", 7))
    expect run_command("Ada 7 --why {"m".repeat(20)} --note '' --note '--love, Al' --why -x-")
      == CommandResult { stdout: sheet.draw(story) }
    expect run_command("' Zoe\u{308}  影' {Int.min_value()} --note '--love, Al' --why -x- --story")
      == story_with("Zoë 影", Int.min_value(), ["why: -x-", "note: --love, Al"])
  })
}

test "a lone no-break space is kept, and other runs of spaces are tidied" with scenarios {
  with_tool(() => {
    expect run_command("'Ada Finch' 7 --note '10\u{a0}000 נשיקות' --story")
      == story_with("Ada Finch", 7, ["note: 10\u{a0}000 נשיקות"])

    note = "Bon \u{a0}anniversaire\u{202f}! Zoe\u{308}\u{a0}"
    expect run_command("'\u{a0}Ada\u{a0}Finch' 7 --note '{note}' --story")
      == story_with("Ada Finch", 7, ["name: Ada\u{a0}Finch", "note: Bon anniversaire\u{202f}! Zoë"])
  })
}

test "a family's kanji is kept, and deals the shop that its ordinary form does" with scenarios {
  story =
    story_with("\u{795e}田 花子", 7, ["name: \u{fa19}田 花子", "why: \u{fa10}\u{fa1b}\u{f9dc}"])
  command = "'\u{fa19}田 花子' 7 --why '\u{fa10}\u{fa1b}\u{f9dc}'"
  with_tool(() => {
    expect run_command("{command} --story") == story
    for picture in [run_command(command).stdout, run_command("{command} --preview").stdout] {
      expect picture.contains("\u{fa19}田") and not picture.contains("\u{795e}")
      expect picture.contains(">\u{fa10}\u{fa1b}\u{f9dc}</text>")
    }
  })
}
