// What a break does to the records, from its report until it's closed.
part of state

// The trace knows a valve only by its stuck mark, so this is what keeps a broken one out of a pack.
pub spec fn State.broken_valves_are_stuck(self) -> Bool {
  every id: Text { @is_marked_for(id) }
}

// Whether this break's asset is marked as stuck, if it's a valve.
spec fn State.is_marked_for(self, id: Text) -> Bool {
  if @breaks.row(id) is some(reported) and @network.assets.row(reported.asset)?.kind == :valve {
    @network.stuck_since.row(reported.asset) is not none
  }
}

pub fn State.has_break_on(self, asset: AssetId) -> Bool {
  @breaks.count_by(it => it.asset, asset) > 0
}

pub fn State.report_break(edit self, id: Text, reported: Break) {
  @breaks.insert(id, reported)
  @mark_if_valve(reported.asset, reported.reported_at)
}

// Changes whichever of an open break's asset and note are given, and returns the corrected break.
pub fn State.correct_break(
  edit self,
  id: Text,
  asset: AssetId?,
  note: Note?,
  now: Moment,
) -> Break {
  // The break keeps its id and the time of its report, and whatever wasn't given.
  claim @breaks.row(id) == some(result)
  claim (old @breaks).row(id) is some(first)
    and result.reported_at == first.reported_at
    and result.asset == (asset else first.asset)
    and result.note == (note else first.note)

  // No hold ends or begins, and every other break, asset and file stays as it was.
  claim identical(@holds, old @holds) and identical(@archive, old @archive)
  claim @breaks.differs_only_at(old @breaks, id)
  claim identical(@network.assets, old @network.assets)

  // No stuck mark is cleared or redated, and only the break's own valve can gain one.
  claim @is_marked_for(id) and keeps_marks(old @network, @network)
  claim @network.stuck_since.differs_only_at(old @network.stuck_since, result.asset)
  claim if @network.assets.row(result.asset)?.kind != :valve { identical(@network, old @network) }

  was = @breaks.get(id) else panic("the break is open")
  corrected = Break { ..was, asset: asset else was.asset, note: note else was.note }
  @breaks.put(id, corrected)
  @mark_if_valve(corrected.asset, now)
  corrected
}

// A valve keeps its stuck mark, until records staff say that it works again.
pub fn State.close_break(edit self, id: Text) { @breaks.remove(id) }

// A broken valve is marked as stuck, or another break's pack could tell a crew to rely on it.
fn State.mark_if_valve(edit self, broken: AssetId, since: Moment) {
  // On a main or a supply this changes nothing and returns false, which is no error here.
  _ = @network.mark_stuck(broken, since)
}

// The rules only look at changes, and a store may be older than the one that keeps these valves
// marked.
pub fn State.has_unmarked_broken_valve(self) -> Bool {
  claim result == not @broken_valves_are_stuck()

  @breaks.all().keys().any(id => {
    asset = @breaks.get(id)?.asset else panic("a listed break exists")
    @network.assets.get(asset)?.kind == :valve and not @network.stuck_since.has(asset)
  })
}

// Each is marked from its first open break, since breaks are in the order of their reports.
pub fn State.mark_broken_valves(edit self) {
  claim @broken_valves_are_stuck()
  claim keeps_marks(old @network, @network)

  ids = @breaks.all().keys()  // The rows would bring a copy of every note.
  for at, id in ids {
    invariant every done in ids[..at] { @is_marked_for(done) }

    reported = @breaks.get(id) else panic("a listed break exists")
    @mark_if_valve(reported.asset, reported.reported_at)
  }
}

spec fn keeps_marks(before: Network, after: Network) -> Bool {
  every id: AssetId {
    if before.stuck_since.row(id) is some(since) { after.stuck_since.row(id) == since }
  }
}
