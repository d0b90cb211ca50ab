// Fitting files into a tablet's allowance.
import ./archive { FileId }

// Files and their sizes in bytes, with the most wanted first. A file can only be here once.
pub type Files = Map<FileId, Size>

pub data Filling { included: Files, omitted: Files, room_left: Size }

pub spec fn Filling.lists(self, id: FileId) -> Bool { @included.has(id) or @omitted.has(id) }

pub spec fn total(files: Files) -> Int { files.values().sum() }

// Whether each wanted file is either included or omitted, at its true size, and no other file is.
pub spec fn accounts_for(filling: Filling, wanted: Files) -> Bool {
  every id: FileId {
    (filling.included.get(id) == wanted.get(id) and not filling.omitted.has(id))
      or (filling.omitted.get(id) == wanted.get(id) and not filling.included.has(id))
  }
}

// Takes each file in turn if it still fits, so one that's too large doesn't keep out the rest.
pub fn fill(wanted: Files, room: Size) -> Filling {
  claim accounts_for(result, wanted)
  claim total(result.included) + result.room_left == room
  claim every _, bytes in result.omitted { bytes > result.room_left }
  claim if total(wanted) <= room { result.omitted.is_empty() }

  var included = Files(), omitted = Files(), room_left: Size = room
  for id, bytes in wanted {
    invariant total(included) + total(omitted) + _rest.entry_list().sum(entry => entry.value)
      == total(wanted)
    invariant total(included) + room_left == room
    invariant every other: FileId {
      if _rest.has(other) {
        not included.has(other) and not omitted.has(other)
      } else {
        (included.get(other) == wanted.get(other) and not omitted.has(other))
          or (omitted.get(other) == wanted.get(other) and not included.has(other))
      }
    }

    invariant omitted.is_empty() or total(omitted) > room_left

    if bytes <= room_left {
      included[id] = bytes
      room_left -= bytes
    } else {
      omitted[id] = bytes
    }
  }

  Filling { included, omitted, room_left }
}
