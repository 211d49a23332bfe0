// The command: reads a show file, plans it for each stage, and saves the sheets.
import cli
import io
import system
import unicode
import ./entries { split_list, tidy_spaces }
import ./layout { TooSmall }
import ./plan { Plan, Unfillable, is_plan_around, plan_around, plan_stage }
import ./report
import ./sheets
import ./show { Show, Stage }
import ./show_file { read_show }
import ./understudy { Cover, choose_cover }

// Fits a performing group's formations to each stage, and gives everyone their places.
data Options {
  show: cli.File,
  stages: List<Text>,  // plan only this stage
  away: List<Text>,    // plan without these performers, as in "Mere, Tama"
  out: cli.File?,      // save the sheets here, in a folder for each stage
}

Options is cli.Cli {
  show as "SHOW", stages as "-s --stage NAME", away as "--away NAMES", out as "-o --out FOLDER"
}

table Trouble  | exit_code: u8 {
  cannot_stage | 1
  bad_input    | 2
  output_lost  | 3
}

data Failure { trouble: Trouble, messages: List<Text> }

fn failure(trouble: Trouble, message: Str) -> Failure { Failure { trouble, messages: [message] } }

fn load_show(path: Path) -> Show {
  text = io.read_text(path) catch e { fail failure(:bad_input, "{e}") }
  read_show(text) catch mistake {
    place = if mistake.line is some(line) { "line {line}: " } else { "" }
    fail failure(:bad_input, place + mistake.message)
  }
}

// The performers in a list that was given to `--away`.
fn read_away(show: Show, list: Str) -> List<Size> {
  keys = show.performers.map(name => unicode.name_key(name))
  split_list(tidy_spaces(list)).map(name => {
    if name.is_empty() { fail failure(:bad_input, "--away: a name is missing") }
    keys.find(unicode.name_key(name))
      else fail failure(:bad_input, "--away: no performer is called {name}")
  })
}

// The stages that are named, or all of them if none is, in the show's order.
fn chosen_stages(show: Show, names: [Text]) -> List<Stage> {
  for name in names {
    if show.stages.any(stage => is_called(stage, name)) { continue }
    known = show.stages.map(stage => stage.name).join(", ")
    fail failure(:bad_input, "no stage is called {name}. They are: {known}")
  }

  show.stages.filter(stage => names.is_empty() or names.any(name => is_called(stage, name)))
}

fn is_called(stage: Stage, name: Str) -> Bool {
  unicode.name_key(stage.name) == unicode.name_key(name)
}

// Plans every stage, or fails with all of those that are too small or short-handed, and any
// formation that can't be filled. That doesn't depend on the stage, so it's only reported once.
fn plan_all(show: Show, stages: [Stage]) -> List<Plan> {
  claim if succeeds { result.map(plan => plan.stage) == stages }
  claim if succeeds {
    every plan in result { is_plan_around(plan, show) }
  }

  var plans = List<Plan>(), messages = List<Text>()
  var unfillable: Unfillable? = none
  for at, stage in stages {
    invariant plans.size < at or every done, plan in plans { identical(plan.stage, stages[done]) }

    // A stage that's short-handed may be too small as well, and the tutors are told both.
    cover: Cover? = some(choose_cover(show, stage.away)) catch problem {
      messages.append(report.why_short_handed(show, stage, problem))
      none
    }

    usual = plan_stage(show, stage) catch e {
      match e {
        Unfillable(problem) => unfillable = problem
        TooSmall(problem) => messages.append(report.why_too_small(show, stage, problem))
      }

      continue
    }

    if cover is some(chosen) { plans.push(plan_around(show, stage, usual, chosen)) }
  }

  if unfillable is some(problem) { messages.push(report.why_unfillable(show, problem)) }
  if plans.size < stages.size { fail Failure { trouble: :cannot_stage, messages } }
  plans
}

fn save_sheets(folder: Path, show_path: Path, show: Show, plan: Plan) {
  proved require is_plan_around(plan, show)

  io.make_folders(folder)
  var saved = Set<Text>()
  sheets.each_sheet(show, plan, (name, contents) => {
    path: Path = "{folder}/{name}"
    if io.is_same_file(path, show_path) { fail io.error(path, :exists) }
    io.save(path, contents, durable: false)
    _ = saved.add(unicode.name_key(name))
  })

  // These could send someone to the wrong place, but a tutor may have kept them on purpose.
  for name in io.list_names(folder) {
    if sheets.is_picture_name(name) and not saved.has(unicode.name_key(name)) {
      io.print_error("floor-sheets: {folder}/{name} is from an earlier run, so don't hand it out")
    }
  }
}

fn run(options: Options) {
  var show = load_show(options.show.path())
  away = options.away.flat_map(list => read_away(show, list))
  for edit stage in show.stages { stage.away.extend(away) }

  plans = plan_all(show, chosen_stages(show, options.stages))
  if options.out is some(out) {
    for plan in plans {
      folder: Path = "{out.path()}/{sheets.folder_name(show, plan.stage)}"
      save_sheets(folder, options.show.path(), show, plan) catch e {
        fail failure(:output_lost, "{e}")
      }
    }
  }

  output = plans.map(plan => report.summary(show, plan)).join("\n")
  io.with_stdout(add => add(output)) catch e { fail failure(:output_lost, "{e}") }
}

fn main() -> u8 {
  options = cli.read<Options>("floor-sheets", reject_repeats: true) catch e { return cli.report(e) }
  run(options) catch e {
    for message in e.messages { io.print_error("floor-sheets: {message}") }
    return e.trouble.exit_code
  }

  0
}
