// The 409s that say which `field` of a request is at odds with the records.
import error { Sentence }

pub fn unknown_asset(field: Str = "asset") -> error.Error {
  conflict_at(field, "there's no such asset", code: "unknown_asset")
}

pub fn kind_changed(field: Str) -> error.Error {
  conflict_at(field, "an asset's kind can't change", code: "kind_changed")
}

pub fn other_kind(field: Str) -> error.Error {
  conflict_at(field, "another asset has this file as another kind", code: "other_kind")
}

pub fn not_a_valve(field: Str) -> error.Error {
  conflict_at(field, "only a valve can be held", code: "not_a_valve")
}

pub fn stuck_valve(field: Str) -> error.Error {
  conflict_at(field, "a stuck valve can't be shut", code: "stuck_valve")
}

fn conflict_at(field: Str, take reason: Sentence, code: Sentence) -> error.Error {
  error.with_field(error.conflict(reason, code), field)
}
