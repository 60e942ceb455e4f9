// All that's remembered about a campaign. It holds only facts, and which points are done is worked
// out from them each time, so that it can't go stale.
import json { Json }
import ./log_time { LogTime }
import ./misfit { Misfit }
import ./problem { problem }
import ./quantity { Label }
import ./reading { Log, Strikes }
import ./request { Priority, Request }
import ./rules { are_same_parts, parts_in }
import ./setup { Setup, has_same_parts }

pub type Campaign {
  pub readonly setup: Setup,
  pub readonly requests: List<Request> = [],
  pub readonly log: Log = [],
  pub readonly misfits: List<Misfit> = [],          // Users know these by their positions, from 1.
  pub readonly waivers: Map<Label, Label> = Map(),  // The reason for each, by the point's id.
  pub readonly strikes: Strikes = Map(),
}
  // No change loses a requested point, or alters anything but its priority.
  claim every method {
    @requests.size >= (old @requests).size and every at, request in old @requests {
      @requests[at] == Request { ..request, priority: @requests[at].priority }
    }
  }

  // Each kind of fact changes only by its own commands.
  claim every method except [replace_setup] { identical(@setup, old @setup) }
  claim every method except [add_requests, set_priorities] { @requests == old @requests }
  claim every method except [load_shift] { identical(@log, old @log) }
  claim every method except [record_misfit, withdraw_misfit] { @misfits == old @misfits }
  claim every method except [waive, unwaive] { identical(@waivers, old @waivers) }
  claim every method except [strike, unstrike] { identical(@strikes, old @strikes) }

Campaign is Json { is_saved = true }

pub fn Campaign.new(take setup: Setup) -> Campaign { Campaign { setup } }

pub fn Campaign.decode(saved: [u8]) -> Campaign {
  campaign = json.decode_saved<Campaign>(saved) catch e { fail problem("{e}") }
  campaign.check()
  campaign
}

pub fn Campaign.encode(self) -> List<u8> { (json.encode(self) + "\n").into_bytes() }

// Fails if the facts contradict each other.
pub fn Campaign.check(self) {
  @setup.check()
  var ids = Set<Label>()
  for request in @requests {
    if ids.has(request.id) { fail problem("point {request.id} is requested twice") }
    ids.add(request.id)
    @setup.check_has(request.configuration) catch e {
      fail problem("point {request.id}: {e.message}")
    }
  }

  for entry in @log {
    entry.check(@setup) catch e {
      fail problem("shift {entry.shift}, {entry.time}: {e.message}")
    }
  }

  for recorded in @misfits {
    if recorded.part is some(part) and not recorded.is_withdrawn { @setup.check_has_part(part) }
  }
}

// A configuration that has readings has to keep its parts, or they'd count for a different model.
pub fn Campaign.replace_setup(edit self, take setup: Setup) {
  claim if succeeds { identical(@setup, old setup) }
  claim every entry in @log {
    if @setup.configurations.get(entry.configuration) is some(parts) {
      are_same_parts(parts, parts_in(entry.configuration, old @setup))
    }
  }

  for name in Set.of(@log.map(entry => entry.configuration)) {
    if setup.configurations.get(name) is some(parts)
        and not has_same_parts(parts, @setup.parts_of(name)) {
      fail problem("configuration {name} has readings, so its parts can't change")
    }
  }

  @setup = setup
}

// Adds the points that are new, so a list that has grown can be given again. A known point keeps
// its own priority.
pub fn Campaign.add_requests(edit self, requests: [Request]) {
  claim if succeeds {
    every request in requests {
      any saved in @requests { saved == Request { ..request, priority: saved.priority } }
    }
  }

  claim every at, request in old @requests { @requests.get(at) == request }
  claim every request in @requests { (old @requests).has(request) or requests.has(request) }

  var known = Map.of(@requests, request => (request.id, request))
  for at, request in requests {
    invariant every id, saved in known { saved.id == id and @requests.has(saved) }
    invariant every given in requests[..at] {
      known.get(given.id) is some(saved) and saved.is_same_point(given)
    }

    if known.get(request.id) is some(earlier) {
      if earlier.is_same_point(request) { continue }
      fail problem("there's already a different point called {request.id}")
    }

    known[request.id] = request
    @requests.push(request)
  }
}

// `priorities` is by the points' ids.
pub fn Campaign.set_priorities(edit self, priorities: Map<Label, Priority>) {
  claim @requests.size == (old @requests).size
  claim every at, request in old @requests {
    @requests[at].priority == (priorities.get(request.id) else request.priority)
  }

  for edit request in @requests {
    if priorities.get(request.id) is some(priority) { request.priority = priority }
  }
}

// Adds a shift's readings. It changes nothing to load the same ones again.
pub fn Campaign.load_shift(edit self, shift: Label, readings: Log, may_replace: Bool) {
  // No reading is made up, and none is lost unless its own shift is being replaced.
  claim if succeeds {
    is_permutation(@log, (old @log).filter(entry => entry.shift != shift) + readings)
  }

  claim may_replace or every entry in old @log {
    any kept in @log { entry == kept }
  }

  earlier = @log.filter(entry => entry.shift == shift)
  if not (earlier.is_empty() or earlier == readings or may_replace) {
    fail problem("shift {shift} was loaded with other readings: use --replace to correct it")
  }

  @log = reading.in_order(@log.filter(entry => entry.shift != shift) + readings)

  prove may_replace or every entry in earlier {
    any kept in @log { entry == kept }
  }

  prove every entry in old @log {
    entry.shift == shift or any kept in @log { identical(entry, kept) }
  }
}

// Returns the misfit's number, which is the old one if it's already recorded.
pub fn Campaign.record_misfit(edit self, misfit: Misfit) -> Int {
  claim if succeeds { @misfits.get(result - 1) == misfit }
  claim @misfits == old @misfits or @misfits == old @misfits + [misfit]

  if misfit.part is some(part) { @setup.check_has_part(part) }
  if @misfits.find(misfit) is some(at) { return at + 1 }
  @misfits.push(misfit)
  @misfits.size
}

pub fn Campaign.withdraw_misfit(edit self, number: Int) {
  claim succeeds == (1 <= number <= @misfits.size) and @misfits.size == (old @misfits).size
  claim every at, misfit in old @misfits {
    @misfits[at] == Misfit { ..misfit, is_withdrawn: misfit.is_withdrawn or at == number - 1 }
  }

  if not 1 <= number <= @misfits.size { fail problem("there's no misfit {number}") }
  @misfits[number - 1].is_withdrawn = true
}

pub fn Campaign.waive(edit self, ids: [Label], reason: Label) {
  claim if succeeds {
    every id: Label {
      @waivers.get(id) == if ids.has(id) { some(reason) } else { (old @waivers).get(id) }
    }
  }

  requested = Set.of(@requests.map(request => request.id))
  for id in ids {
    if not requested.has(id) { fail problem("there's no point called {id}") }
    @waivers[id] = reason
  }
}

pub fn Campaign.unwaive(edit self, ids: [Label]) {
  claim if succeeds {
    every id: Label {
      @waivers.get(id) == if ids.has(id) { none } else { (old @waivers).get(id) }
    }
  }

  for id in Set.of(ids) {
    if @waivers.swap_remove(id) is none { fail problem("there's no waiver for {id}") }
  }
}

// Returns the reading's position in the log. Striking it again changes just the reason.
pub fn Campaign.strike(edit self, time: LogTime, reason: Label) -> Size {
  claim succeeds == any entry in @log { entry.time.at == time.at }
  claim if succeeds {
    result < @log.size and @log[result].time.at == time.at and every moment: Moment {
      @strikes.get(moment)
        == if moment == time.at { some(reason) } else { (old @strikes).get(moment) }
    }
  }

  at = @log.find_where(entry => entry.time.at == time.at)
    else fail problem("there's no reading at {time}")
  @strikes[time.at] = reason
  at
}

// This needs no reading, since a strike outlasts the one that it was made for.
pub fn Campaign.unstrike(edit self, time: LogTime) {
  claim succeeds == (old @strikes).has(time.at)
  claim every moment: Moment {
    @strikes.get(moment) == if moment == time.at { none } else { (old @strikes).get(moment) }
  }

  if @strikes.swap_remove(time.at) is none { fail problem("there's no strike at {time}") }
}

// Returns the struck times that no reading has, each once and in order.
pub fn Campaign.unmatched_strikes(self) -> List<Moment> {
  claim every moment: Moment {
    result.has(moment) == (@strikes.has(moment) and every entry in @log { entry.time.at != moment })
  }

  claim every at in 1..result.size { result[at - 1] < result[at] }

  logged = Set.of(@log.map(entry => entry.time.at))
  @strikes.keys().filter(moment => not logged.has(moment)).sorted()
}
