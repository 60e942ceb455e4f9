import ./misfit { Misfit }
import ./samples { log_of, minute, point, sample_setup, zero }

// Returns the verdict on each point, in words.
fn verdicts(
  readings: [Reading],
  misfits: [Misfit] = [],
  setup: Setup = sample_setup(),
  struck: [Int] = [],
) -> List<Text> {
  var campaign = Campaign(setup)
  campaign.load_shift("day", log_of(readings), false)
  for misfit in misfits { _ = campaign.record_misfit(misfit) }
  for at in struck { _ = campaign.strike(minute(10 * at), "tape") }

  var words = List<Text>()
  for at, verdict in judge(campaign) {
    if readings[at].kind is not :point(_) { continue }
    words.push(match verdict {
      :good(opening, closing) => "{opening} to {closing}"
      :spoiled(fault) => fault.describe()
    })
  }

  words
}

test "a point needs a zero on each side" {
  expect verdicts([]).is_empty()
  expect verdicts([point()]) == ["no zero before it"]
  expect verdicts([point(), zero(), point(), point(), zero(), point(), zero(), point()])
    == ["no zero before it", "1 to 4", "1 to 4", "4 to 6", "no zero after it"]
}

test "a zero may be exactly on its limits" {
  expect verdicts([zero(lift: 4.5), point(), zero(lift: 5)]) == ["0 to 2"]
  expect verdicts([zero(lift: 0.3), point(), zero(lift: -0.200000001)])
    == ["the lift zero drifted by -0.500000001"]
  expect verdicts([zero(lift: -5.1), point(), zero(lift: -5)]) == ["the lift zero read -5.1"]
  expect verdicts([zero(lift: 5), point(), zero(lift: 5.1)]) == ["the lift zero read 5.1"]
  expect verdicts([zero(), point(), zero(drag: 0.3)]) == ["the drag zero drifted by 0.3"]
}

test "a drifted zero isn't passed over, and a settled one starts a good run" {
  expect verdicts([zero(), point(), zero(lift: 1), zero()]) == ["the lift zero drifted by 1"]
  expect verdicts([zero(), zero(lift: 1), point(), zero(lift: 1)]) == ["1 to 3"]
}

test "a zero with the wind on is passed over" {
  expect verdicts([zero(), point(), zero(speed: 0.4)]) == ["no zero after it"]
  expect verdicts([zero(speed: 0.3), point(), zero(speed: -2, lift: 9), zero()]) == ["0 to 3"]
}

test "zeros don't vouch across a model change, even one that's undone" {
  changed = "the model changed between its zeros"
  expect verdicts([zero("landing"), point(), zero()]) == [changed]
  expect verdicts([zero(), point(), zero("landing"), zero()]) == [changed]
  expect verdicts([zero(), point(), point("landing"), zero()]) == [changed, changed]
}

test "a struck point is spoiled alone, and that's the reason ahead of its run's" {
  struck = "it was struck (tape)"
  expect verdicts([point(), zero(), point(), point(), zero(), point()], struck: [0, 2, 5])
    == [struck, struck, "1 to 4", struck]
}

test "a struck zero gives way to the next nearest, which has to pass in its turn" {
  runs = [zero(), point(), zero(lift: 2), point(), zero(), zero(lift: 1), zero("landing")]
  expect verdicts(runs, struck: [2]) == ["0 to 4", "0 to 4"]
  expect verdicts(runs, struck: [4, 2])[0] == "the lift zero drifted by 1"
  expect verdicts(runs, struck: [2, 4, 5])[0] == "the model changed between its zeros"
  expect verdicts(runs, struck: [2, 4, 5, 6])[0] == "no zero after it"
  expect verdicts(runs, struck: [0])[0] == "no zero before it"
}

test "a struck reading still shows a model change" {
  stray = each(point("landing"), zero("landing"), zero("landing", speed: 1))
  expect verdicts([zero(), point(), stray, zero()], struck: [2])[0]
    == "the model changed between its zeros"
}

fn loose(from: Int, to: Int, part: Label? = none) -> Misfit {
  Misfit { from: minute(from), to: minute(to), part, reason: "loose" }
}

const misfitted = "a part was wrongly fitted (loose)"

test "a misfit spoils every run that it touches" {
  runs = [zero(), point(), zero(), point(), zero()]
  expect verdicts(runs, [loose(-9, -1), loose(41, 99)]) == ["0 to 2", "2 to 4"]
  expect verdicts(runs, [loose(-9, 0)]) == [misfitted, "2 to 4"]
  expect verdicts(runs, [loose(20, 20)]) == [misfitted, misfitted]
  expect verdicts(runs, [loose(32, 33)]) == ["0 to 2", misfitted]
  expect verdicts(runs, [Misfit { ..loose(0, 40), is_withdrawn: true }]) == ["0 to 2", "2 to 4"]
}

test "a misfit of one part can spare the configurations without it" {
  runs = [zero(), point(), zero(), zero("landing"), point("landing"), zero("landing")]
  expect verdicts(runs, [Misfit { ..loose(0, 50, "gear"), spares_others: true }])
    == ["0 to 2", misfitted]
  expect verdicts(runs, [loose(0, 50, "gear")]) == [misfitted, misfitted]
  expect verdicts(runs, [loose(0, 50)]) == [misfitted, misfitted]
}

test "zeros that are too far apart are the reason only if there's no other" {
  var setup = sample_setup()
  setup.minutes.zeros_apart = 20
  run = [zero(), point(), zero()]
  expect verdicts(run, [], setup) == ["0 to 2"]
  setup.minutes.zeros_apart = 19.9
  expect verdicts(run, [], setup) == ["its zeros are more than 19.9 minutes apart"]
  expect verdicts(run, [loose(5, 5)], setup) == [misfitted]
  expect verdicts([zero(lift: 6), point(), zero(lift: 6)], [], setup) == ["the lift zero read 6"]
  expect verdicts([zero(), point(), zero("landing")], [], setup)
    == ["the model changed between its zeros"]
}
