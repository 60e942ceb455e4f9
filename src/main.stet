// The command line. Each command reads its files, makes at most one change to the campaign, and
// returns the text to print.
import cli
import io
import system
import ./campaign { Campaign }
import ./forecast
import ./log_time { LogTime }
import ./misfit { Misfit }
import ./progress { State }
import ./problem { Problem, problem }
import ./quantity { Label, Minutes, Span }
import ./reading
import ./report
import ./request
import ./run_sheet
import ./setup
import ./start { Start }
import ./store

// Tracks a wind tunnel campaign's points, and plans the next shift.
data Options {
  campaign: cli.File?,  // the campaign's file, if it isn't campaign.json
  command: Command,
}

type Command =
  | setup(file: cli.File)  // start a campaign from a JSON setup, or replace its setup
  | request(file: cli.File)  // add the points in a CSV file, or change their priorities
  | load(shift: Label, file: cli.File, LoadOptions)  // add a shift's readings from a CSV file
  | misfit(MisfitOptions)  // reopen the points that were measured with a part wrongly fitted
  | withdraw(misfit: Int)  // take back a misfit, by its number
  | strike(time: LogTime, StrikeOptions)  // strike out the one reading that was taken at a time
  | unstrike(time: LogTime)  // take back a strike
  | waive(points: Ids, WaiveOptions)  // give up points, so that they aren't planned
  | unwaive(points: Ids)  // ask for waived points again
  | status  // count each configuration's points
  | list(ListOptions)  // list the points, and why each stands as it does
  | plan(PlanOptions)  // print the next shift's sequence
  | forecast(ForecastOptions)  // show what the booked shifts will measure, and what's left out

data LoadOptions {
  replace: Bool,  // correct a shift that's already loaded
}

data MisfitOptions {
  from: LogTime,       // when the model became wrong, such as 2025-03-03T08:15:00-05:00
  to: LogTime,         // when it was put right
  part: Label?,        // which part was wrong
  spare_others: Bool,  // spare the configurations that don't have that part
  reason: Label,       // what was wrong
}
  where from.at <= to.at, "--to is before --from",
    part is not none or not spare_others, "--spare-others needs --part"

data StrikeOptions {
  reason: Label,  // what was wrong with it
}

type Ids = List<Label> where it.size > 0

data WaiveOptions {
  reason: Label,  // why they aren't needed
}

data ListOptions {
  only: State?,  // list only the points in this state
}

data PlanOptions {
  minutes: Span?,  // how long the shift is
  // or the minutes of every shift that's left, to keep the points that matter most
  booked: Booked?,
  start: StartOptions,
}
  where minutes is none or booked is none, "--minutes and --booked can't be used together",
    minutes is not none or booked is not none, "--minutes or --booked is needed"

data ForecastOptions {
  booked: Booked,  // the minutes of every shift that's left, with commas between them
  start: StartOptions,
}

data StartOptions {
  fitted: Label?,  // the configuration on the model, if it isn't that of the last reading
  parts: Text?,    // or the parts on the model, with commas between them
} where fitted is none or parts is none, "--fitted and --parts can't be used together"

data Booked { shifts: List<Span> }

Booked is Shown {
  fn text(self) -> Text { @shifts.map(minutes => "{minutes}").join(",") }
}

Booked is FromText {
  misfit = "must be minutes from 0 to 1000000, in tenths, with commas between them"

  fn read(text: Str) -> Booked? {
    var shifts = List<Span>()
    for entry in text.split(',') { shifts.push(try Span.of(try Minutes.read(entry.trim()))) }
    Booked { shifts }
  }
}

Options is cli.Cli { campaign as "-c --campaign FILE", command as "COMMAND" }
LoadOptions is cli.Cli
MisfitOptions is cli.Cli { from as "--from TIME", to as "--to TIME" }
StrikeOptions is cli.Cli
WaiveOptions is cli.Cli
ListOptions is cli.Cli { only as "--only" }
PlanOptions is cli.Cli { minutes as "--minutes N", booked as "--booked LIST" }
ForecastOptions is cli.Cli { booked as "--booked LIST" }
StartOptions is cli.Cli { fitted as "--fitted NAME", parts as "--parts LIST" }

// No command has another way to write, so none can leave the campaign half changed.
claim never uses files except [files.read, store.change]

// Names the file in any problem that `parse` finds.
fn in_file<T: Owned>(file: cli.File, parse: fn() -> T fails Problem) -> T {
  parse() catch e { fail problem("{file.text()}: {e.message}") }
}

fn set_up(path: Path, file: cli.File) -> Text {
  source = io.read(file.path())
  new_setup = in_file(file, () => setup.parse(source))
  store.change(path, Campaign(new_setup), (edit campaign) => {
    campaign.replace_setup(new_setup)
    "Set up {new_setup.configurations.size.with_noun("configuration", "configurations")}.\n"
  })
}

fn add_requests(path: Path, file: cli.File) -> Text {
  source = io.read(file.path())
  store.change(path, (edit campaign) => {
    before = campaign.requests.map(point => point.priority)
    requested = in_file(file, () => request.parse(source, campaign.setup))
    campaign.add_requests(requested.points)
    campaign.set_priorities(requested.priorities)
    report.requests(campaign, before)
  })
}

fn load_shift(path: Path, shift: Label, file: cli.File, may_replace: Bool) -> Text {
  source = io.read(file.path())
  store.change(path, (edit campaign) => {
    readings = in_file(file, () => reading.parse_shift(source, shift, campaign.setup))
    campaign.load_shift(shift, readings, may_replace)
    report.shift(campaign, shift) + report.unmatched_strikes(campaign)
  })
}

fn record_misfit(path: Path, options: MisfitOptions) -> Text {
  MisfitOptions { from, to, part, spare_others, reason } = options
  store.change(path, (edit campaign) => {
    number = campaign.record_misfit(Misfit { from, to, part, spares_others: spare_others, reason })
    report.misfit(campaign, number)
  })
}

fn withdraw_misfit(path: Path, number: Int) -> Text {
  store.change(path, (edit campaign) => {
    campaign.withdraw_misfit(number)
    "Misfit {number} is withdrawn.\n"
  })
}

fn strike(path: Path, time: LogTime, reason: Label) -> Text {
  store.change(path, (edit campaign) => {
    at = campaign.strike(time, reason)
    report.strike(campaign.log[at], reason)
  })
}

fn unstrike(path: Path, time: LogTime) -> Text {
  store.change(path, (edit campaign) => {
    campaign.unstrike(time)
    ""
  })
}

fn waive(path: Path, ids: [Label], reason: Label) -> Text {
  store.change(path, (edit campaign) => {
    campaign.waive(ids, reason)
    ""
  })
}

fn unwaive(path: Path, ids: [Label]) -> Text {
  store.change(path, (edit campaign) => {
    campaign.unwaive(ids)
    ""
  })
}

fn starting_model(campaign: Campaign, options: StartOptions) -> Start {
  match (options.fitted, options.parts) {
    (some(name), _) => Start.of_configuration(name, campaign.setup)
    (none, some(list)) => Start.of_parts(list, campaign.setup)
    (none, none) => Start.of_last_reading(campaign)
  }
}

fn plan_shift(campaign: Campaign, options: PlanOptions) -> Text {
  start = starting_model(campaign, options.start)
  match (options.minutes, options.booked) {
    (some(minutes), _) => run_sheet.write(campaign, start, minutes)
    (none, some(booked)) => run_sheet.write_booked(campaign, start, booked.shifts)
    (none, none) => panic("the command line has one of them")
  }
}

fn forecast_shifts(campaign: Campaign, options: ForecastOptions) -> Text {
  start = starting_model(campaign, options.start)
  forecast.write(campaign, start, options.booked.shifts)
}

fn run(options: Options) -> Text {
  claim store.change.calls.size <= 1
  claim if options.command is :status | :list(_) | :plan(_) | :forecast(_) {
    store.change never called
  }

  path: Path = if options.campaign is some(file) { file.path() } else { "campaign.json" }
  match options.command {
    :setup(file) => set_up(path, file)
    :request(file) => add_requests(path, file)
    :load(shift, file, given) => load_shift(path, shift, file, given.replace)
    :misfit(given) => record_misfit(path, given)
    :withdraw(number) => withdraw_misfit(path, number)
    :strike(time, given) => strike(path, time, given.reason)
    :unstrike(time) => unstrike(path, time)
    :waive(ids, given) => waive(path, ids, given.reason)
    :unwaive(ids) => unwaive(path, ids)
    :status => report.status(store.read(path))
    :list(given) => report.list(store.read(path), given.only)
    :plan(given) => plan_shift(store.read(path), given)
    :forecast(given) => forecast_shifts(store.read(path), given)
  }
}

fn report_error(exit_code: u8, message: Str) -> u8 {
  io.report(exit_code, "tunnel: {system.unquoted_line(message)}")
}

fn main() -> u8 {
  options = cli.read<Options>("tunnel", reject_repeats: true) catch e { return cli.report(e) }
  output = run(options) catch failure {
    return match failure {
      Problem(refusal) => report_error(1, refusal.message)
      io.Error(e) => report_error(2, e.unquoted())
      store.Unusable(:missing) => report_error(2, "there's no campaign yet: run tunnel setup first")
      store.Unusable(:damaged(why)) => report_error(2, "the campaign's file can't be read: {why}")
    }
  }

  io.with_stdout(print => print(output)) catch e {
    return report_error(3, "the command worked, but its output was lost: {e.text()}")
  }

  0
}
