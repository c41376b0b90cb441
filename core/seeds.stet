// Looks for short rhythmic runs that could start a train. Seeds may share clicks with each other
// and with trains, and it's the search that chooses among them.

import ./click { Clutter, Heard }
import ./orphans { Orphan }
import ./settings { Settings }
import ./track { Track }

// How many runs of each length may end at one click.
const runs_per_length = 8

// Every run here is shorter than a train has to be.
pub type Seeds {
  pub readonly settings: Settings,
  runs: List<Track> = [],
  // Every click that has been added.
  pub readonly history: ProofOnly<List<Heard>> = proof_only([]),
}
  claim every run in @runs { run.is_sound(@history, @settings) and run.is_whole() }

pub fn Seeds.new(settings: Settings) -> Seeds { Seeds { settings } }

// Returns the runs that this click makes long enough for a train, best first. They hold no click
// that may be an echo, and none that's numbered below `first_waiting`.
pub fn Seeds.add(
  edit self,
  heard: Heard,
  clutter: Clutter,
  orphan: Orphan?,
  first_waiting: Size,
) -> List<Track> {
  proved require heard.number == @history.size and not heard.is_ignored
  claim identical(@history, old @history + [heard]) and identical(@settings, old @settings)
  claim every seed in result { is_seed(seed, @history, first_waiting, @settings) }

  @history = proof_only(@history + [heard])
  @runs.retain(
    run => run.first >= first_waiting and not run.is_over(heard.click.time_us, @settings)
  )
  alone = Track.start(heard, @settings) else return []

  var ripe = List<Track>()
  for run in take best_extensions(
    @runs,
    heard,
    clutter,
    orphan,
    @settings,
    proof_only(old @history),
  ) {
    if run.members.size < @settings.min_clicks { @runs.push(run) } else { ripe.push(run) }
  }

  @runs.push(alone)
  ripe
}

// Lets a click's number go by, and changes no run.
pub fn Seeds.skip(edit self, heard: Heard) { @history = proof_only(@history + [heard]) }

pub spec fn is_seed(run: Track, history: [Heard], first_waiting: Int, settings: Settings) -> Bool {
  run.is_sound(history, settings)
    and run.is_whole()
    and run.first >= first_waiting
    and run.click_count >= settings.min_clicks
}

fn best_extensions(
  runs: [Track],
  heard: Heard,
  clutter: Clutter,
  orphan: Orphan?,
  settings: Settings,
  history: ProofOnly<List<Heard>>,
) -> List<Track> {
  proved require heard.number == history.size and not heard.is_ignored
  proved require every run in runs { run.is_sound(history, settings) and run.is_whole() }
  claim every longer in result {
    longer.is_sound(history + [heard], settings)
      and longer.is_whole()
      and any run in runs { run.first == longer.first }
  }

  var fitting = runs.flat_map(
    run => run.fits(heard, clutter, orphan, settings)
      .map(fit => run.extended(heard, fit, orphan, settings))
  )
  prove every longer in fitting {
    any run in runs { longer.carries_on(run, heard, settings) }
  }

  fitting.retain(run => not is_from_creak(run, settings))
  fitting.sort_by(run => -run.score)

  var count_by_length = Map<Size, Int>(), best = List<Track>()
  for run in take fitting {
    edit count = count_by_length.get_or_insert(run.members.size, 0)
    count += 1
    if count <= runs_per_length { best.push(run) }
  }

  best
}

// Every third click of a creak makes a good rhythm too, so one would be counted as many whales.
fn is_from_creak(run: Track, settings: Settings) -> Bool {
  3 * run.members.count(member => member.is_in_creak) > settings.min_clicks
}
