// A crew works from the printed sheet alone, in a tunnel whose parts, times and points are drawn.
// It knows a build of the model as a number with a bit for each part, and counts time in tenths.
import time
import ./forecast
import ./log_time { LogTime }
import ./quantity { Condition, Label, Number, Value }
import ./reading { Reading }
import ./request { Priority, Request }
import ./samples { point, sample_setup, zero }
import ./setup { Part, Setup, Timing }

const part_names: List<Label> = ["flap", "gear", "tail fin"]
const speeds: List<Value> = [0, 20, 100, 100.75]
const angles: List<Value> = [-10, 0, 2.123456789]

type Build = Int where 0 <= it <= 7
type Tenths = Int where 0 <= it <= 400
type Speed = Int where 0 <= it <= 3
type Angle = Int where 0 <= it <= 2
type AllWanted = List<Wanted> where it.size <= 30

data Wanted { build: Build, speed: Speed, alpha: Angle, beta: Angle }

data Times {
  fit: [Tenths; 3],
  remove: [Tenths; 3],
  zero: Tenths,
  speed: Tenths,
  point: Tenths,
  extra_wind: Tenths?,  // How much longer the wind may be on than one point needs.
  extra_run: Tenths?,   // How much further apart zeros may be than one point needs.
}

fn minutes(tenths: Int) -> Minutes { Minutes(0.1) * tenths }
fn name_of(build: Int) -> Label { "c{build}" }
fn has_part(build: Int, part: Int) -> Bool { ((build >> part) & 1) == 1 }

fn parts_in(build: Int) -> List<Label> {
  [0, 1, 2].filter(part => has_part(build, part)).map(part => part_names[part])
}

fn Times.longest_wind(self) -> Int? { @extra_wind.map(extra => @speed + @point + extra) }

// This is never 0, since nobody can log three readings with different times in no time at all.
fn Times.longest_run(self) -> Int {
  if @extra_run is some(extra) { max(@zero + @speed + @point + @zero + extra, 1) } else { 7200 }
}

// Says whether the wind may be on for this long between two zeros.
fn Times.allows(self, wind_time: Int) -> Bool {
  (@longest_wind() is not some(longest) or wind_time <= longest)
    and @zero + wind_time + @zero <= @longest_run()
}

fn Times.rebuild(self, from: Int, to: Int) -> Int {
  [0, 1, 2].sum(part => match (has_part(from, part), has_part(to, part)) {
    (false, true) => Int(@fit[part])
    (true, false) => Int(@remove[part])
    else => 0
  })
}

fn Times.first_point(self, from: Int, to: Int) -> Int {
  @rebuild(from, to) + @zero + @speed + @point + @zero
}

fn campaign_for(times: Times, wanted: [Wanted]) -> Campaign {
  var setup = Setup { ..sample_setup(), parts: Map(), configurations: Map() }
  setup.minutes = Timing {
    zero: minutes(times.zero),
    speed: minutes(times.speed),
    point: minutes(times.point),
  }

  if times.longest_wind() is some(longest) { setup.minutes.between_zeros = minutes(longest) }
  if times.extra_run is not none { setup.minutes.zeros_apart = minutes(times.longest_run()) }
  for at, name in part_names {
    setup.parts[name] = Part { fit: minutes(times.fit[at]), remove: minutes(times.remove[at]) }
  }

  for build in 0..8 {
    setup.configurations[name_of(build)] = parts_in(build).reversed()
  }

  var campaign = Campaign(setup)
  for at, each in wanted {
    name = name_of(each.build)
    campaign.add_requests([
      samples.request("P{at}", name, speeds[each.speed], angles[each.alpha], angles[each.beta]),
    ])
  }

  campaign.check()
  campaign
}

type Crew {
  times: Times,
  build: Int,
  built: List<Int>,  // Every build that the model has had, in any shift.
  readings: List<Reading> = [],
  to_do: List<Request> = [],
  wind: Value? = none,
  wind_time: Int = 0,              // Since the last zero.
  last_run: (Value, Int)? = none,  // The speed and the wind's time at this visit's last point.
  changing: Int = 0,
  worked: Int = 0,  // In all shifts, up to the job in hand.
}

// Logs a reading, this far into the job. The log's clock is a hair slow, which leaves room to give
// each reading a time of its own, even if jobs take no time.
fn Crew.log(edit self, reading: Reading, tenths: Int) {
  moment = Moment.epoch() + (6s - 1ms) * (@worked + tenths) + 1us * @readings.size
  stamp = LogTime.parse("{time.Timestamp.of(moment)}") else panic("that's a time")
  @readings.push(Reading { ..reading, time: stamp })
}

// Each job returns the time that it takes.
fn Crew.change(edit self, orders: Str) -> Int {
  expect @wind is none and @to_do.all(each => each.configuration != name_of(@build))
  var tenths = 0
  for order in orders.split_text(", ") {
    (verb, some(name)) = order.cut(' ') else panic("an order names a part")
    part = part_names.find_where(known => known == name) else panic("there's no such part")
    expect verb == if has_part(@build, part) { "remove" } else { "fit" }
    tenths += if verb == "fit" { @times.fit[part] } else { @times.remove[part] }
    @build ^= 1 << part
  }

  expect not @built.has(@build)
  @built.push(@build)
  @changing += tenths
  @last_run = none
  tenths
}

fn Crew.take_zero(edit self) -> Int {
  // A run's zeros are furthest apart if the first is logged at once, and the second at the end.
  @log(zero(name_of(@build)), if @wind is none { 0 } else { @times.zero })
  @wind = none
  @wind_time = 0
  @times.zero
}

fn Crew.set_speed(edit self, printed: Str) -> Int {
  expect @wind != number(printed)
  @wind = number(printed)
  @wind_time += @times.speed
  @times.speed
}

fn Crew.measure(edit self, order: Str) -> Int {
  [id, "alpha", alpha, "beta", beta] = order.words().map(word => word.trim_chars(marks)) else {
    panic("that isn't a point")
  }

  speed = @wind else panic("the wind is off")
  condition = Condition { speed, alpha: number(alpha), beta: number(beta) }
  at = @to_do.find_where(each => each.id == id) else panic("that point doesn't remain")
  asked = @to_do.remove(at)
  expect (asked.configuration, asked.condition) == (name_of(@build), condition)
  if @last_run is some((last_speed, last_time)) and @readings.last()?.kind is some(:zero(_)) {
    // A zero in the middle of a configuration's work is there only because this point needed it.
    running = @times.point + if speed == last_speed { 0 } else { @times.speed }
    expect not @times.allows(last_time + running)
  }

  @log(point(name_of(@build), speed, condition.alpha, condition.beta), @times.point)
  @wind_time += @times.point
  expect @times.allows(@wind_time)
  @last_run = (speed, @wind_time)
  @times.point
}

const marks = ascii_set(":,")

fn number(printed: Str) -> Value { Number.read(printed) else panic("that isn't a number") }

fn Crew.obey(edit self, order: Str) -> Int {
  if order.strip_prefix("change: ") is some(rest) { return @change(rest) }
  if order.strip_prefix("set speed ") is some(rest) { return @set_speed(rest) }
  if order.strip_prefix("measure ") is some(rest) { return @measure(rest) }
  expect order == "zero, wind off"
  @take_zero()
}

// Does what each line says, checks every figure on the sheet, and returns the time that's spare.
fn Crew.follow(edit self, sheet: Str, available: Int) -> Int {
  lines = sheet.lines()
  count_before = @to_do.size
  var clock = 0
  @changing = 0
  @last_run = none
  for line in lines[2..lines.size - 2] {
    words = line.words().list()
    tenths = @obey(words[3..].join(" "))
    expect words[..3].join(" ") == "{minutes(clock)} {minutes(tenths)} {name_of(@build)}"
    clock += tenths
    @worked += tenths
  }

  expect clock <= available and @wind is none and @to_do.size < count_before
  expect lines[lines.size - 2]
    == "This takes {minutes(clock)} of {minutes(available)} minutes, "
      + "with {minutes(@changing)} in changeovers."
  expect lines[lines.size - 1]
    == "Points: {count_before - @to_do.size} planned, {@to_do.size} left for later shifts."
  available - clock
}

fn Crew.builds_to_do(self) -> List<Int> {
  List
    .filled_by(8, build => Int(build))
    .filter(build => @to_do.any(each => each.configuration == name_of(build)))
}

// Returns the least that one more point would add to the shift that the crew has just worked.
fn Crew.least_for_another(self) -> Int? {
  own = @to_do.filter(each => each.configuration == name_of(@build))
  if own.is_empty() {
    return @builds_to_do().map(to => @times.first_point(@build, to)).min()
  }

  (speed, wind_time) = @last_run else panic("a shift has a point")
  running = @times.point
    + if own.any(each => each.condition.speed == speed) { 0 } else { @times.speed }
  if @times.allows(wind_time + running) {
    running
  } else {
    @times.zero + @times.speed + @times.point
  }
}

// The first shift is told the parts, and the later ones go by the log.
fn Crew.sheet(self, campaign: Campaign, available: Int) -> Text {
  start = if @readings.is_empty() {
    Start.of_parts(parts_in(@build).join(","), campaign.setup)
  } else {
    Start.of_last_reading(campaign)
  }

  write(campaign, start, minutes(available))
}

// Works shifts of this length, or longer if the sheet asks for it, until no point remains.
fn work_campaign(times: Times, wanted: [Wanted], start: Build, length: Int) -> Crew {
  var campaign = campaign_for(times, wanted), crew = Crew { times, build: start, built: [start] }
  loop {
    crew.to_do = progress.remaining(campaign)
    needed = crew.builds_to_do().map(to => times.first_point(crew.build, to)).min() else break
    if needed > 0 {
      expect crew.sheet(campaign, needed - 1).lines()[1..].join("\n")
        == "No point fits in {minutes(needed - 1)} minutes. "
          + "The shortest useful shift is {minutes(needed)}."
    }

    available = max(length, needed)
    spare = crew.follow(crew.sheet(campaign, available), available)
    expect crew.least_for_another() is not some(least) or spare < least
    campaign.load_shift("day", reading.in_order(crew.readings), true)
    expect progress.remaining(campaign).all(each => crew.to_do.has(each))
  }

  expect crew.sheet(campaign, length) == "No points remain.\n"
  crew
}

test "a crew that follows the printed sheets finishes the campaign, on time" (
  times: Times,
  wanted: AllWanted,
  start: Build,
  length: Tenths,
) {
  _ = work_campaign(times, wanted, start, each(1, 10) * length)
}

// Drawn lists are short, so this has long sweeps, with zeros in the middle and shifts that end
// there.
test "a crew finishes a full grid of speeds and angles" (
  times: Times,
  start: Build,
  length: Tenths,
) {
  wanted = List.filled_by(72, at => Wanted {
    build: 3 + 3 * (at % 2),
    speed: at / 2 % 4,
    alpha: at / 8 % 3,
    beta: at / 24,
  })

  expect work_campaign(times, wanted, start, 10 * length).readings
      .count(reading => reading.kind is :point(_))
    == 72
}

fn least_rebuilding(times: Times, from: Int, builds: [Int]) -> Int {
  totals = builds.map(to => {
    times.rebuild(from, to) + least_rebuilding(times, to, builds.filter(build => build != to))
  })

  totals.min() else 0
}

test "no order of the configurations needs less rebuilding than the sheet's" (
  times: Times,
  builds: [Build; 6],
  start: Build,
) {
  wanted = builds.map(build => Wanted { build, speed: 1, alpha: 1, beta: 1 })
  expect work_campaign(times, wanted, start, 100_000).changing
    == least_rebuilding(times, start, builds.map(build => Int(build)))
}

type Lengths = List<Tenths> where 1 <= it.size <= 4

// Returns the ids on a forecast's last lines.
fn left_out_in(report: Str) -> List<Label> {
  lines = report.lines().filter(line => line.starts_with("Left out of "))
  lines.flat_map(line => line.words().list()[4..].map(word => Label(word.trim_chars(endings))))
}

const endings = ascii_set(",.")

// Once what's left out is waived, the ordinary sheets have to bear out each row of the forecast.
test "a crew that works the booked shifts does just what the forecast says" (
  times: Times,
  wanted: AllWanted,
  priorities: [Priority; 5],
  start: Build,
  lengths: Lengths,
) {
  // A measurement would also satisfy a repeat of its point, which a forecast doesn't count on.
  var campaign = campaign_for(times, Set.of(wanted).keys())
  if campaign.requests.is_empty() { return }
  for at, request in copy campaign.requests {
    campaign.set_priorities(Map.of_pairs([(request.id, priorities[at % 5])]))
  }

  scale = each(1, 5)
  shifts = lengths.map(length => Span(minutes(scale * length)))
  model = Start.of_parts(parts_in(start).join(","), campaign.setup)
  report = forecast.write(campaign, model, shifts)
  booked_sheet = write_booked(campaign, model, shifts)
  left_out = left_out_in(report)
  campaign.waive(left_out, "no time")

  var crew = Crew { times, build: start, built: [start] }
  for at, length in lengths {
    crew.to_do = progress.remaining(campaign)
    count_before = crew.to_do.size
    sheet = crew.sheet(campaign, scale * length)
    is_empty = sheet.contains("No point")
    used = if is_empty { 0 } else { scale * length - crew.follow(sheet, scale * length) }
    planned = count_before - crew.to_do.size
    work = sheet.lines().filter(line => line.contains("  measure "))
    var names = work.map(line => line.words().list()[2])
    names.dedup()
    expect report.lines()[2 + at].words().list().join(" ")
      == "{at + 1} {shifts[at]} {minutes(used)} {planned} {names.join(", ")}".trim()
    if at == 0 and is_empty {
      expect booked_sheet
        == model.heading()
          + "Nothing is planned for this shift.\n"
          + "Points: 0 planned, {count_before} left for later shifts, {left_out.size} left out.\n"
    } else if at == 0 {
      expect booked_sheet == sheet.replace("shifts.", "shifts, {left_out.size} left out.")
    }

    campaign.load_shift("day", reading.in_order(crew.readings), true)
  }

  expect progress.statuses(campaign).map(status => status is :done(_))
    == campaign.requests.map(request => not left_out.has(request.id))
}
