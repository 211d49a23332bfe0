// These tests run the real main on a simulated machine. This file has those of the command line,
// and the helpers that the main_*.tests files use for the other subjects.
import server/scenarios { CommandResult, read_file, run_command, write_file }
import ./samples { example, trio }

// Runs `steps` on a machine that has this text in a file called "show".
pub fn with_show(text: Str, steps: fn()) {
  scenarios.run(main, autostart: false, files: [("show", text)], steps)
}

pub fn sheet(path: Str) -> Text { read_file(path) else panic("{path} wasn't saved") }

pub fn refusal(exit_code: u8, messages: [Str]) -> CommandResult {
  CommandResult { exit_code, stderr: messages.map(message => "floor-sheets: {message}\n").join("") }
}

pub fn plans_for(show: Show) -> List<Plan> {
  plan_all(show, show.stages) catch _ { panic("the show was refused") }
}

// This is empty if every stage can be planned.
pub fn reasons_to_refuse(show: Show, stages: [Stage]) -> List<Text> {
  _ = plan_all(show, stages) catch e {
    expect e.trouble is :cannot_stage and not e.messages.is_empty()
    return e.messages
  }

  []
}

test "prints a summary of each stage, or of the one that's named" with scenarios {
  hall = """
    Hall, 4.00 x 4.00 m
       Formation    Spacing        Total walk  Longest
    1  Haka: Line   1.30 x 2.00 m
    2  Haka: Wedge  1.30 x 2.00 m      4.21 m   2.10 m

    """
  porch = """
    Porch, 3.00 x 2.00 m
       Formation    Spacing        Total walk  Longest
    1  Haka: Line   1.00 x 1.00 m
    2  Haka: Wedge  1.00 x 1.00 m      2.24 m   1.12 m

    """
  with_show(trio, () => {
    expect run_command("show") == CommandResult { stdout: "{hall}\n{porch}" }
    expect run_command("show --stage porch") == CommandResult { stdout: porch }
  })
}

test "input that can't be used exits with 2" with scenarios {
  with_show(trio, () => {
    expect run_command("missing") == refusal(2, [`"missing": no such file or folder`])
    expect run_command("show --stage Marae")
      == refusal(2, ["no stage is called Marae. They are: Hall, Porch"])
    write_file("show", trio.replace("row: Tama", "row: Tana"))
    expect run_command("show") == refusal(2, ["line 12: no performer or group is called Tana"])
  })
}

const three_stages = """
  performers: Hana, Mere, Kiri
  stage: Hall
    size: 8 x 6
  stage: Porch
    size: 1 x 1
  stage: Marae
    size: 6 x 4
  item: Waiata
    room: 1 x 1
    spread: 1 x 1
    formation: Hana sings
      row: Hana
      row: 2 anyone
  """

test "every stage that's named is planned once, in the show's order" with scenarios {
  summary = """
       Formation           Spacing        Total walk  Longest
    1  Waiata: Hana sings  1.00 x 1.00 m
    Away: Mere
    In 1, leave empty: B2
    Changed marks: Kiri

    """
  with_show(three_stages, () => {
    expect run_command("show --stage Marae --stage hall --stage Marae --away Mere --out sheets")
      == CommandResult { stdout: "Hall, 8.00 x 6.00 m\n{summary}\nMarae, 6.00 x 4.00 m\n{summary}" }
  })
}

test "an unknown stage is refused, even beside a known one" with scenarios {
  with_show(three_stages, () => {
    expect run_command(each("show --stage Wharenui --stage Hall", "show -s Hall -s Wharenui"))
      == refusal(2, ["no stage is called Wharenui. They are: Hall, Porch, Marae"])
  })
}

test "a second --out is refused, and nothing is saved" with scenarios {
  with_show(three_stages, () => {
    expect run_command("show --stage Hall --out one {each("--out two", "--out=one")}")
      == refusal(2, ["--out was given twice (see --help)"])
    expect read_file("one/hall/tape-marks.txt") is none
    expect read_file("two/hall/tape-marks.txt") is none
  })
}

type StageNumber = Int where 0 <= it < 3

test "just the stages that are named get new sheets" (drawn: [StageNumber?; 4]) with scenarios {
  all: List<Text> = ["hall", "porch", "marae"]
  named = drawn.filter_map(number => number).map(number => all[number])
  chosen = all.filter(stage => named.is_empty() or named.has(stage))
  with_show(three_stages.replace("size: 1 x 1", "size: 2 x 2"), () => {
    expect run_command("show --out sheets").exit_code == 0

    options = named.map(stage => " --stage {stage}").join("")
    alone = chosen.map(stage => run_command("show --away Mere --stage {stage}").stdout)
    warnings = chosen.map(
      stage => "floor-sheets: sheets/{stage}/card-mere.svg is from an earlier run, so don't hand it out\n"
    )
    expect run_command("show --away Mere --out sheets{options}")
      == CommandResult { stdout: alone.join("\n"), stderr: warnings.join("") }
    expect all.filter(stage => sheet("sheets/{stage}/plan-01.svg").contains(">Away: Mere<"))
      == chosen
  })
}

const readme: Str = embed "../README.md"
const absences_example: Str = embed "../examples/absences.txt"

test "the README's examples run as shown" with scenarios {
  unindented = readme.replace("\n    ", "\n")
  expect unindented.contains(absences_example)

  arguments = each(
    `examples/bracket.txt --stage "Town Hall" --out tmp/sheets`,
    "examples/absences.txt --out tmp/away",
  )
  scenarios.run(main, autostart: false, () => {
    write_file("examples/bracket.txt", example)
    write_file("examples/absences.txt", absences_example)
    expect unindented.contains("$ tmp/main {arguments}\n{run_command(arguments).stdout}\n")
  })
}
