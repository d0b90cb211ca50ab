// The stored data, and the rules that every change to it has to pass. breaks.stet has the changes
// that a break makes.
part breaks

import server/saved_state { Tx }
import server/store
import ./archive { Archive, FileId }
import ./holds { Holds }
import ./network { AssetId, Network }
import ./roles { Role }
import ./seniority { Seniority }

pub type Note = Text where it.size <= 2_000, "must be at most 2,000 bytes"

// A break that's been reported, and isn't yet repaired.
pub data Break { asset: AssetId, note: Note, reported_at: Moment }

pub data BreakIndexes { asset: store.Index<AssetId> }

pub BreakIndexes is store.Indexes<Text, Break> {
  fn add_keys(edit self, _id: Text, reported: Break) { @asset.add(reported.asset) }
}

pub type State {
  pub network: Network = Network(),
  pub archive: Archive = Archive(),
  pub breaks: store.Table<Text, Break, store.InMemory, BreakIndexes> = store.Table(),
  pub seniority: Seniority = Seniority(),
  pub holds: Holds = Holds(),
}

pub State is store.Tables

pub const database = saved_state.Database<State>.new()

pub State is saved_state.Stored {
  keeps_members = true
  keeps_files = true

  fn rules(before: State, after: State, edit tx: Tx) {
    // A new table won't compile until it's listed here.
    State { network: _, archive: _, breaks: _, seniority: _, holds: _ } = after

    check_staff_only_changes(before, after, edit tx)
    check_references(before, after, edit tx)
    check_fixed_facts(before, after, edit tx)
    check_stuck_marks(before, after, edit tx)
    check_quotas(after, edit tx)

    // Those rules read only the rows that changed. These are about every row, and never run.
    if not tx.skips_proof {
      proved require if before.refers_to_nothing_gone() { after.refers_to_nothing_gone() }
      proved require if before.refers_to_nothing_gone() and before.broken_valves_are_stuck() {
        after.broken_valves_are_stuck()
      }

      proved require if before.forgets_no_shut_valve() { after.forgets_no_shut_valve() }
      proved require if before.archive.ids_are_hashes() { after.archive.ids_are_hashes() }
    }
  }
}

// Only records staff change the network and its files, though anyone may mark a valve as stuck.
fn check_staff_only_changes(before: State, after: State, edit tx: Tx) {
  State { network, archive, .. } = after
  is_staff = tx.role >= Role.records.level

  assets_by_staff = network.assets.all_changes(before.network.assets, (_, _, _) => is_staff)
  kept_assets = tx.keeps_rule("only records staff change the network", assets_by_staff)
  proved require kept_assets

  cleared_by_staff = network.stuck_since.all_old_rows(before.network.stuck_since, _ => is_staff)
  kept_cleared =
    tx.keeps_rule("only records staff say that a stuck valve works again", cleared_by_staff)
  proved require kept_cleared

  files_by_staff = archive.documents.all_changes(before.archive.documents, (_, _, _) => is_staff)
    and archive.links.all_changes(before.archive.links, (_, _, _) => is_staff)
  kept_files = tx.keeps_rule("only records staff change files and their links", files_by_staff)
  proved require kept_files
}

// No link, break or hold refers to something that's gone.
fn check_references(before: State, after: State, edit tx: Tx) {
  kept_links = tx.keeps_rule(
    "a link joins an asset and a file that both exist",
    links_are_anchored(before, after),
  )
  proved require kept_links

  kept_breaks =
    tx.keeps_rule("an open break is on an asset that exists", breaks_are_anchored(before, after))
  proved require kept_breaks

  kept_holds =
    tx.keeps_rule("a hold joins an open break and a valve", holds_are_anchored(before, after))
  proved require kept_holds
}

// A link can be left adrift by adding it, or by removing either of the things that it joins.
fn links_are_anchored(before: State, after: State) -> Bool {
  (assets, documents, links) = (after.network.assets, after.archive.documents, after.archive.links)
  links.all_changes(before.archive.links, ((asset, file), _, link) => {
    link is none or (assets.has(asset) and documents.has(file))
  })
    and assets.all_changes(before.network.assets, (id, _, asset) => {
      asset is not none or links.count_under(id) == 0
    })
    and documents.all_changes(before.archive.documents, (id, _, document) => {
      document is not none or links.count_by(it => it.file, id) == 0
    })
}

// A break can be left adrift by reporting or correcting it, or by removing its asset.
fn breaks_are_anchored(before: State, after: State) -> Bool {
  assets = after.network.assets
  after.breaks.all_new_values(before.breaks, reported => reported.asset, id => assets.has(id))
    and assets.all_changes(before.network.assets, (id, _, asset) => {
      asset is not none or not after.has_break_on(id)
    })
}

// A hold can be left adrift by adding it, by closing its break or by removing its valve.
fn holds_are_anchored(before: State, after: State) -> Bool {
  (assets, breaks, holds) = (after.network.assets, after.breaks, after.holds)
  holds.pairs.all_changes(before.holds.pairs, ((holder, valve), _, hold) => {
    hold is none or (breaks.has(holder) and assets.get(valve)?.kind == :valve)
  })
    and breaks.all_changes(before.breaks, (id, _, reported) => {
      reported is not none or not holds.is_holder(id)
    })
    and assets.all_changes(before.network.assets, (id, _, asset) => {
      asset is not none or not holds.is_held(id)
    })
}

// Some facts never change once they're recorded.
fn check_fixed_facts(before: State, after: State, edit tx: Tx) {
  State { network, breaks, seniority, .. } = after
  times_are_fixed = breaks.all_changes(before.breaks, (_, was, now) => {
    was is none or now is none or was?.reported_at == now?.reported_at
  })

  kept_times = tx.keeps_rule("a break keeps the time of its report", times_are_fixed)
  proved require kept_times

  kinds_are_fixed = network.assets.all_changes(before.network.assets, (_, was, now) => {
    was is none or now is none or was?.kind == now?.kind
  })

  kept_kinds = tx.keeps_rule("an asset keeps its kind", kinds_are_fixed)
  proved require kept_kinds

  order_is_fixed = seniority.numbers.all_old_rows(before.seniority.numbers, _ => false)
  kept_order = tx.keeps_rule("an admin keeps their number", order_is_fixed)
  proved require kept_order
}

// A broken valve can be left unmarked by putting a break on it, or by clearing its mark.
fn check_stuck_marks(before: State, after: State, edit tx: Tx) {
  (assets, stuck_since) = (after.network.assets, after.network.stuck_since)
  are_marked = after.breaks.all_new_values(
    before.breaks,
    reported => reported.asset,
    id => assets.get(id)?.kind != :valve or stuck_since.has(id),
  )
    and stuck_since.all_changes(before.network.stuck_since, (id, _, since) => {
      since is not none or not after.has_break_on(id)
    })

  kept_marks = tx.keeps_rule("a valve with an open break is marked as stuck", are_marked)
  proved require kept_marks
}

// An honest request can reach these limits, so they aren't proved, and the client gets 409.
fn check_quotas(after: State, edit tx: Tx) {
  tx.guard_rule(
    "at most 100,000 breaks are open",
    after.breaks.size() <= 100_000,
    message: "Too many breaks are open. Close those that have been repaired.",
  )

  tx.guard_rule(
    "there are at most 100,000 holds",
    after.holds.pairs.size() <= 100_000,
    message: "Too many valves are held. Release those that are no longer needed.",
  )
}

spec fn State.refers_to_nothing_gone(self) -> Bool {
  (every asset: AssetId {
    every file: FileId {
      if @archive.is_linked(asset, file) {
        @network.assets.row(asset) is not none and @archive.documents.row(file) is not none
      }
    }
  })
    and every id: Text {
      if @breaks.row(id) is some(reported) { @network.assets.row(reported.asset) is not none }
    }
}

// Only an open break can release a hold, and only on a valve that's in the network.
spec fn State.forgets_no_shut_valve(self) -> Bool {
  every holder: Text {
    every valve: AssetId {
      if @holds.has(holder, valve) {
        @breaks.row(holder) is not none and @network.assets.row(valve)?.kind == :valve
      }
    }
  }
}

pub proof fn new_state_is_sound() {
  claim State {}.refers_to_nothing_gone() and State {}.archive.ids_are_hashes()
  claim State {}.broken_valves_are_stuck() and State {}.forgets_no_shut_valve()
}
