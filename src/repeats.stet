// Finds seedings that give every turn of a loop the same numbers.
import ./origin { Origin, Site }
import ./trace { Action, Trace }
import ./verdicts { Draw }

pub data Loop {
  site: Site,
  mentions_trial: Bool,  // as `for trial in …` and `for i in range(n_trials)` do
  goes_round: Bool,      // it may take more than one turn
}

// If no loop says that it counts the trials, any of them may.
pub fn may_count_trials(candidate: Loop, loops: [Loop]) -> Bool {
  claim result == (candidate.mentions_trial or every other in loops { not other.mentions_trial })

  candidate.mentions_trial or not loops.any(other => other.mentions_trial)
}

// The loop whose turns all get the same seed, out of those around a seeding, the outermost first.
pub fn repeating_loop(seed: Origin, loops: [Loop]) -> Site? {
  // A seed that varies with the trial number is never reported as repeating.
  claim every around in loops {
    if may_count_trials(around, loops) and seed.marks.has(:turn(around.site)) { result is none }
  }

  // A seed that varies with no loop is always reported, if its trial loop goes round.
  claim if (every around in loops {
    not seed.marks.has(:turn(around.site)) and not seed.marks.has(:reread(around.site))
  }) and any around in loops { around.goes_round and may_count_trials(around, loops) } {
    result is not none
  }

  claim if result is some(site) {
    not seed.marks.has(:turn(site))
      and not seed.marks.has(:reread(site))
      and any around in loops { around.site == site and around.goes_round }
  }

  trial_loops = loops.filter(around => may_count_trials(around, loops))
  if trial_loops.any(around => seed.changes_with(around.site)) { return none }
  trial_loops.last_where(around => around.goes_round)?.site
}

// Whether "trial" or "trials" is a word of the code, or of a name in it such as nTrials or
// N_TRIALS.
fn mentions_trial(code: Str) -> Bool {
  var words = "", previous = u8(' ')
  for byte in code.bytes {
    if previous is 'a'..='z' and byte is 'A'..='Z' { words.push(' ') }
    words.push(if byte.is_letter() { byte.lower_ascii() } else { ' ' })
    previous = byte
  }

  words.words().any(word => word is "trial" | "trials" | "ntrials")
}

test mentions_trial {
  "for trial in range(3)"        => true
  "for i in range(args.nTrials)" => true
  "for i in range(N_TRIALS)"     => true
  "for site in industrial"       => false
}

pub fn loops_around(trace: Trace, visits: [Action]) -> List<Loop> {
  claim every action in visits {
    every guard in action.guards {
      if guard.kind is :turns {
        any around in result { around.site == guard.site }
      }
    }
  }

  claim every around in result { around.mentions_trial == names_trials(trace, around.site) }

  var sites = Set<Site>()
  for at, action in visits {
    invariant every done in visits[..at] {
      every guard in done.guards { guard.kind is not :turns or sites.has(guard.site) }
    }

    for guard in action.guards {
      if guard.kind is :turns { sites.add(guard.site) }
    }
  }

  sites.map(site => Loop {
    site,
    mentions_trial: mentions_trial(trace.places[site].text),
    goes_round: trace.repeating.has(site),
  })
}

pub spec fn names_trials(trace: Trace, loop_site: Site) -> Bool {
  trace.places.get(loop_site) is some(place) and mentions_trial(place.text)
}

pub data Repeat { seeding: Site, loop_site: Site }

// Whether only some turns of a loop may get to this action, or each may skip to other numbers.
pub spec fn is_set_apart(trace: Trace, action: Action, loop_site: Site) -> Bool {
  (any guard in action.guards {
    guard.kind is :branch | :dispatch and guard.origin.marks.has(:turn(loop_site))
  })
    or (action.stream is :own(id)
      and trace.offsets.get(id.site) is some(offset)
      and offset.marks.has(:turn(loop_site)))
    or (trace.offsets.get(action.site) is some(own) and own.marks.has(:turn(loop_site)))
}

// Whether this visit to a seeding does the same on each turn of the loop, and its seed varies with
// no other loop that says it counts the trials.
pub spec fn is_alike(trace: Trace, visit: Action, loop_site: Site) -> Bool {
  not trace.is_seeded_by(visit, :turn(loop_site))
    and not trace.is_seeded_by(visit, :reread(loop_site))
    and not is_set_apart(trace, visit, loop_site)
    and every guard in visit.guards {
      if guard.kind is :turns and names_trials(trace, guard.site) {
        not trace.is_seeded_by(visit, :turn(guard.site))
      }
    }
}

pub spec fn is_seeding(trace: Trace, site: Site) -> Bool {
  any action in trace.actions { action.site == site and action.deed is :seeding(_) }
}

// Whether this is a seeding, and that holds of every visit to it, in a trace that wasn't cut short.
pub spec fn is_seeded_alike(trace: Trace, repeat: Repeat) -> Bool {
  not trace.cut_short.has(0)
    and is_seeding(trace, repeat.seeding)
    and every action in trace.actions {
      if action.site == repeat.seeding and action.deed is :seeding(_) {
        is_alike(trace, action, repeat.loop_site)
      }
    }
}

// What else can set the turns of a seeding apart. It may be that only some of them get to it, as
// under `if trial == 0`, or that each takes other numbers from what it seeded.
pub fn differences(trace: Trace, visits: [Action]) -> Origin {
  claim every action in visits {
    every site: Site {
      if is_set_apart(trace, action, site) { result.marks.has(:turn(site)) }
    }
  }

  var origin = Origin {}
  for action in visits {
    for depth, guard in action.guards {
      invariant every passed in action.guards[..depth] {
        every site: Site {
          if passed.kind is :branch | :dispatch and passed.origin.marks.has(:turn(site)) {
            origin.marks.has(:turn(site))
          }
        }
      }

      if guard.kind is :branch | :dispatch { origin.add(guard.origin) }
    }

    if action.stream is :own(id) and trace.offsets.get(id.site) is some(offset) {
      origin.add(offset)
    }

    if trace.offsets.get(action.site) is some(offset) { origin.add(offset) }
  }

  origin
}

// The loop whose turns all get the same numbers from these visits to a seeding.
fn reseeding_loop(trace: Trace, visits: [Action]) -> Site? {
  claim if result is some(site) {
    every visit in visits { is_alike(trace, visit, site) }
  }

  origin = trace.seed_origin(visits).plus(differences(trace, visits))
  repeating_loop(origin, loops_around(trace, visits))
}

// The loop whose turns would, but for a file that they read their seed from again.
fn rereading_loop(trace: Trace, visits: [Action]) -> Site? {
  seed = trace.seed_origin(visits)
  loops = loops_around(trace, visits)
  if not loops.any(around => seed.marks.has(:reread(around.site))) { return none }
  repeating_loop(seed.plus(differences(trace, visits)).with_files_unchanged(), loops)
}

pub data Repeats {
  sure: List<Repeat> = [],
  reread: List<Repeat> = [],  // these repeat unless a file is rewritten
}

pub fn find(trace: Trace, draws: [Draw]) -> Repeats {
  claim every repeat in result.sure { is_seeded_alike(trace, repeat) }

  var seedings = Map<Site, List<Action>>()
  for at, action in trace.actions {
    invariant every done in trace.actions[..at] {
      if done.deed is :seeding(_) { seedings.get(done.site) is some(visits) and visits.has(done) }
    }

    invariant every site, _ in seedings { is_seeding(trace, site) }

    if action.deed is :seeding(_) { seedings.get_or_insert(action.site, []).push(action) }
  }

  used = Set.of(draws.flat_map(draw => draw.seedings))
  var repeats = Repeats {}
  for site, visits in seedings {
    if not trace.is_complete_at(site) { continue }
    sure = reseeding_loop(trace, visits)
    loop_site = (sure else rereading_loop(trace, visits)) else continue

    // A library may draw from a shared generator unseen, unless the turn seeds it again first.
    is_last_word = visits.any(
      visit => visit.stream is :shared(_) | :untraced and not trace.actions.any(other => {
        other.deed is :seeding(_)
          and other.stream == visit.stream
          and other.site != site
          and other.guards.any(guard => guard.site == loop_site)
      })
    )

    if not used.has(site) and not is_last_word { continue }
    repeat = Repeat { seeding: site, loop_site }
    if sure is none { repeats.reread.push(repeat) } else { repeats.sure.push(repeat) }
  }

  repeats
}
