// Which breaks hold which valves shut. A break holds a valve from when its crew says that they're
// shutting it until they release it, and several breaks may hold the same one.
import server/store
import ./network { AssetId, in_byte_order, is_in_byte_order }

pub data HoldIndexes { valve: store.Index<AssetId> }

pub HoldIndexes is store.Indexes<(Text, AssetId), ()> {
  fn add_keys(edit self, key: (Text, AssetId), _row: ()) { @valve.add(key.1) }
}

// Each key is a break's id and a valve's. They're apart from both, so saving a valve keeps them.
pub type Holds {
  pub readonly pairs: store.Table<(Text, AssetId), (), store.InMemory, HoldIndexes> = store.Table(),
}

pub Holds is store.Tables

pub fn Holds.new() -> Holds { Holds {} }

pub spec fn Holds.has(self, holder: Text, valve: AssetId) -> Bool {
  @pairs.row((holder, valve)) is not none
}

pub fn Holds.valves_of(self, holder: Text) -> List<AssetId> {
  claim every valve: AssetId { result.has(valve) == @has(holder, valve) }

  @pairs.all().under(holder).keys().map(key => key.1)
}

pub fn Holds.holders_of(self, valve: AssetId) -> List<Text> {
  claim every holder: Text { result.has(holder) == @has(holder, valve) }

  @pairs.all_with_key(it => it.valve, valve).keys().map(key => key.0)
}

// Returns every valve that's held.
pub fn Holds.valves(self) -> List<AssetId> {
  claim every valve: AssetId {
    result.has(valve) == any holder: Text { @has(holder, valve) }
  }

  claim is_in_byte_order(result)

  keys = @pairs.all().keys()
  prove every key in keys { @has(key.0, key.1) }
  in_byte_order(keys.map(key => key.1))
}

// Returns the valves that any other break holds, once for each hold.
pub fn Holds.valves_of_others(self, holder: Text) -> List<AssetId> {
  claim every valve: AssetId {
    result.has(valve) == any other: Text { other != holder and @has(other, valve) }
  }

  keys = @pairs.all().keys().filter(key => key.0 != holder)
  prove every key in keys { key.0 != holder and @has(key.0, key.1) }
  keys.map(key => key.1)
}

pub fn Holds.is_holder(self, holder: Text) -> Bool { @pairs.count_under(holder) > 0 }

pub fn Holds.is_held(self, valve: AssetId) -> Bool {
  claim result == any holder: Text { @has(holder, valve) }

  spec keys = @pairs.rows_with(it => it.valve, valve).keys()
  prove if keys.size > 0 { keys.has(keys[0]) and @has(keys[0].0, valve) }
  @pairs.count_by(it => it.valve, valve) > 0
}

pub fn Holds.add(edit self, holder: Text, valves: [AssetId]) {
  // The break gains just these holds, and no hold ends.
  claim every by: Text {
    every valve: AssetId {
      @has(by, valve) == ((old self).has(by, valve) or (by == holder and valves.has(valve)))
    }
  }

  for valve in valves { @pairs.put((holder, valve), ()) }
}

// Returns those of the valves that the break didn't hold.
pub fn Holds.release(edit self, holder: Text, valves: [AssetId]) -> List<AssetId> {
  // Just these holds end, and every other break keeps its own.
  claim every by: Text {
    every valve: AssetId {
      @has(by, valve) == ((old self).has(by, valve) and not (by == holder and valves.has(valve)))
    }
  }

  // A crew is warned of each valve that it sent and didn't hold, and of no other.
  claim every valve: AssetId {
    result.has(valve) == (valves.has(valve) and not (old self).has(holder, valve))
  }

  claim is_in_byte_order(result)

  not_held = in_byte_order(valves.filter(valve => not @pairs.has((holder, valve))))
  for valve in valves { @pairs.remove((holder, valve)) }
  not_held
}

// What a crew is to do with the valves that it has released.
pub data Instructions { open: List<AssetId>, leave_shut: List<AssetId> }

pub fn Holds.instructions_for(self, valves: [AssetId]) -> Instructions {
  // A crew is never told to open a valve that a break still holds.
  claim every holder: Text {
    every valve in result.open { not @has(holder, valve) }
  }

  // Nor is it told to leave one shut that nobody will come back for, and none is left out.
  claim every valve in result.leave_shut {
    any holder: Text { @has(holder, valve) }
  }

  claim every valve: AssetId {
    valves.has(valve) == (result.open.has(valve) or result.leave_shut.has(valve))
  }

  claim is_in_byte_order(result.open) and is_in_byte_order(result.leave_shut)

  Instructions {
    open: in_byte_order(valves.filter(valve => not @is_held(valve))),
    leave_shut: in_byte_order(valves.filter(valve => @is_held(valve))),
  }
}
