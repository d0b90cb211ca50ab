// The order in which the admins were added. Their ids can't be trusted for that, since an id begins
// with the time on the machine's clock, which may have been set back.
import server/store

// An admin from before this table has no number. They come first, and only ids can order them.
pub type Seniority { pub readonly numbers: store.Table<Text, Size> = store.Table() }

pub Seniority is store.Tables

pub fn Seniority.new() -> Seniority { Seniority {} }

pub fn Seniority.add_newest(edit self, id: Text) {
  claim every other: Text {
    if other != id { @is_earlier(other, id) and not @is_earlier(id, other) }
  }

  @numbers.insert(id, (@numbers.all().values().max() else 0) + 1)
}

// Whether the first of these admins was added before the second.
pub fn Seniority.is_earlier(self, one: Text, other: Text) -> Bool {
  claim if result { one != other }

  (@numbers.get(one) else 0, one[..]) < (@numbers.get(other) else 0, other[..])
}
