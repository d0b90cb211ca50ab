// The stored data, and the rules that every change to it has to pass. breaks.stet has the changes
// that a break makes.
part breaks

import server/saved_state { Tx }
import server/store
import ./archive { Archive, FileId }
import ./holds { Holds }
import ./network { AssetId, Network }
import ./roles { Role }
import ./seniority { Seniority }

pub type Note = Text where it.size <= 2_000, "must be at most 2,000 bytes"

// A break that's been reported, and isn't yet repaired.
pub data Break { asset: AssetId, note: Note, reported_at: Moment }

pub data BreakIndexes { asset: store.Index<AssetId> }

pub BreakIndexes is store.Indexes<Text, Break> {
  fn add_keys(edit self, _id: Text, reported: Break) { @asset.add(reported.asset) }
}

pub type State {
  pub network: Network = Network(),
  pub archive: Archive = Archive(),
  pub breaks: store.Table<Text, Break, store.InMemory, BreakIndexes> = store.Table(),
  pub seniority: Seniority = Seniority(),
  pub holds: Holds = Holds(),
}

pub State is store.Tables

pub const database = saved_state.Database<State>.new()

pub State is saved_state.Stored {
  keeps_members = true
  keeps_files = true

  fn rules(before: State, after: State, edit tx: Tx) {
    // A new table won't compile until it's listed here.
    State { network, archive, breaks, seniority, holds } = after
    keeps_records = tx.role >= Role.records.level

    assets_by_staff = network.assets.all_changes(before.network.assets, (_, _, _) => keeps_records)
    kept_assets_by_staff = tx.keeps_rule("only records staff change the network", assets_by_staff)
    proved require kept_assets_by_staff

    cleared_by_staff =
      network.stuck_since.all_old_rows(before.network.stuck_since, _ => keeps_records)
    kept_cleared_by_staff =
      tx.keeps_rule("only records staff say that a stuck valve works again", cleared_by_staff)
    proved require kept_cleared_by_staff

    files_by_staff = archive.documents.all_changes(
      before.archive.documents,
      (_, _, _) => keeps_records,
    ) and archive.links.all_changes(before.archive.links, (_, _, _) => keeps_records)
    kept_files_by_staff =
      tx.keeps_rule("only records staff change files and their links", files_by_staff)
    proved require kept_files_by_staff

    kept_links =
      tx.keeps_rule("a link joins an asset and a file that both exist", links_hold(before, after))
    proved require kept_links

    kept_breaks =
      tx.keeps_rule("an open break is on an asset that exists", breaks_hold(before, after))
    proved require kept_breaks

    times_are_fixed = breaks.all_changes(before.breaks, (_, was, now) => {
      was is none or now is none or was?.reported_at == now?.reported_at
    })

    kept_times = tx.keeps_rule("a break keeps the time of its report", times_are_fixed)
    proved require kept_times

    kinds_are_fixed = network.assets.all_changes(before.network.assets, (_, was, now) => {
      was is none or now is none or was?.kind == now?.kind
    })

    kept_kinds = tx.keeps_rule("an asset keeps its kind", kinds_are_fixed)
    proved require kept_kinds

    kept_stuck =
      tx.keeps_rule("a valve with an open break is marked as stuck", marks_hold(before, after))
    proved require kept_stuck

    kept_holds =
      tx.keeps_rule("a hold joins an open break and a valve", holds_are_anchored(before, after))
    proved require kept_holds

    order_is_fixed = seniority.numbers.all_old_rows(before.seniority.numbers, _ => false)
    kept_order = tx.keeps_rule("an admin keeps their number", order_is_fixed)
    proved require kept_order

    tx.guard_rule(
      "at most 100,000 breaks are open",
      breaks.size() <= 100_000,
      message: "Too many breaks are open. Close those that have been repaired.",
    )

    tx.guard_rule(
      "there are at most 100,000 holds",
      holds.pairs.size() <= 100_000,
      message: "Too many valves are held. Release those that are no longer needed.",
    )

    // The rules above read only the rows that changed. These are about every row, and never run.
    if not tx.skips_proof {
      proved require if before.refers_to_nothing_gone() { after.refers_to_nothing_gone() }
      proved require if before.refers_to_nothing_gone() and before.broken_valves_are_stuck() {
        after.broken_valves_are_stuck()
      }

      proved require if before.forgets_no_shut_valve() { after.forgets_no_shut_valve() }
      proved require if before.archive.ids_are_hashes() { archive.ids_are_hashes() }
    }
  }
}

spec fn State.refers_to_nothing_gone(self) -> Bool {
  (every asset: AssetId {
    every file: FileId {
      if @archive.is_linked(asset, file) {
        @network.assets.row(asset) is not none and @archive.documents.row(file) is not none
      }
    }
  })
    and every id: Text {
      if @breaks.row(id) is some(reported) { @network.assets.row(reported.asset) is not none }
    }
}

// Only an open break can release a hold, and only on a valve that's in the network.
spec fn State.forgets_no_shut_valve(self) -> Bool {
  every holder: Text {
    every valve: AssetId {
      if @holds.has(holder, valve) {
        @breaks.row(holder) is not none and @network.assets.row(valve)?.kind == :valve
      }
    }
  }
}

pub proof fn new_state_is_sound() {
  claim State {}.refers_to_nothing_gone() and State {}.archive.ids_are_hashes()
  claim State {}.broken_valves_are_stuck() and State {}.forgets_no_shut_valve()
}

// A link can be broken by adding it, or by removing either of the things that it joins.
fn links_hold(before: State, after: State) -> Bool {
  (assets, documents, links) = (after.network.assets, after.archive.documents, after.archive.links)
  links.all_changes(before.archive.links, ((asset, file), _, link) => {
    link is none or (assets.has(asset) and documents.has(file))
  })
    and assets.all_changes(before.network.assets, (id, _, asset) => {
      asset is not none or links.count_under(id) == 0
    })
    and documents.all_changes(before.archive.documents, (id, _, document) => {
      document is not none or links.count_by(it => it.file, id) == 0
    })
}

fn breaks_hold(before: State, after: State) -> Bool {
  assets = after.network.assets
  after.breaks.all_new_values(before.breaks, reported => reported.asset, id => assets.has(id))
    and assets.all_changes(before.network.assets, (id, _, asset) => {
      asset is not none or not after.has_break_on(id)
    })
}

// A broken valve can be left unmarked by reporting the break, or by clearing the mark.
fn marks_hold(before: State, after: State) -> Bool {
  (assets, stuck_since) = (after.network.assets, after.network.stuck_since)
  after.breaks.all_new_values(
    before.breaks,
    reported => reported.asset,
    id => assets.get(id)?.kind != :valve or stuck_since.has(id),
  )
    and stuck_since.all_changes(before.network.stuck_since, (id, _, since) => {
      since is not none or not after.has_break_on(id)
    })
}

// A hold can be left adrift by adding it, by closing its break or by removing its valve.
fn holds_are_anchored(before: State, after: State) -> Bool {
  (assets, breaks, holds) = (after.network.assets, after.breaks, after.holds)
  holds.pairs.all_changes(before.holds.pairs, ((holder, valve), _, hold) => {
    hold is none or (breaks.has(holder) and assets.get(valve)?.kind == :valve)
  })
    and breaks.all_changes(before.breaks, (id, _, reported) => {
      reported is not none or not holds.is_holder(id)
    })
    and assets.all_changes(before.network.assets, (id, _, asset) => {
      asset is not none or not holds.is_held(id)
    })
}
