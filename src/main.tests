// These tests run the real main on a simulated machine.
import server/scenarios { CommandResult, read_file, run_command }

fn with_tool(scene: fn()) { scenarios.run(main, autostart: false, scene) }

test "the same name and seed give the same sheet, printed or saved" with scenarios {
  with_tool(() => {
    printed = run_command("Ada 7")
    expect printed.exit_code == 0 and printed.stdout.starts_with("<svg ")
    expect run_command("Ada 7 -o shop.svg") == CommandResult {}
    expect read_file("shop.svg") == printed.stdout
    expect run_command("Ada -7").stdout != printed.stdout
  })
}

test "the command draws the shop for just the name and the seed that it's given" with scenarios {
  with_tool(() => {
    story = Story("Zoë Finch", -9_007_199_254_740_993)
    arguments = "'Zoë Finch' -9007199254740993"
    expect run_command(arguments) == CommandResult { stdout: sheet.draw(story) }
    expect run_command("{arguments} --preview") == CommandResult { stdout: preview.draw(story) }
  })
}

test "a bad command line is refused, with nothing drawn" with scenarios {
  with_tool(() => {
    for arguments in ["", "Ada", "Ada seven", "Ada 9223372036854775808", "' ' 1", "'A\u{7}' 1"] {
      result = run_command(arguments)
      expect result.exit_code == 2 and result.stdout == "" and result.stderr != ""
    }
  })
}

test "a file that can't be saved is reported" with scenarios {
  with_tool(() => {
    expect run_command("Ada 7 -o nowhere/shop.svg") == CommandResult {
      exit_code: 1,
      stderr: "pawnshop: \"nowhere/shop.svg\": no such file or folder\n",
    }
  })
}

test "no two parts of the sheet, or of the preview, have the same id" with scenarios {
  with_tool(() => {
    for arguments in ["Ada 7", "Ada 7 --preview"] {
      picture = run_command(arguments).stdout
      ids = picture.split_text(" id='").list()[1..].map(rest => rest.cut('\'').0)
      expect ids.size > 5 and ids.all(id => ids.count(other => other == id) == 1)
    }
  })
}
