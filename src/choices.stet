// What areas and platforms have in common. A release has a list of each, and a form ticks some.
import calls
import ../share/wording
import ./rows { Area, Platform }

pub trait Choice {
  const plural: Str
  id_of(self) -> Str
  name_of(self) -> Text
}

pub Area is Choice {
  plural = "areas"
  fn id_of(self) -> Str { @id }
  fn name_of(self) -> Text { @name }
}

pub Platform is Choice {
  plural = "platforms"
  fn id_of(self) -> Str { @id }
  fn name_of(self) -> Text { @name }
}

// Returns the ids that a form has sent, once each and in the release's order.
pub fn ticked<T: Choice>(all: [T], ids: [Text]) -> List<Text> {
  claim if succeeds { are_same(result, ids) }

  known = all.map(it => Text(it.id_of()))
  if not ids.all(id => known.has(id)) {
    fail calls.invalid(
      "One of those {T.plural} has been removed. Open the form again, and tick afresh."
    )
  }

  known.filter(id => ids.has(id))
}

pub spec fn are_same(ids: [Text], others: [Text]) -> Bool {
  (every id in ids { others.has(id) }) and every id in others { ids.has(id) }
}

pub fn names<T: Choice>(all: [T], ids: [Text]) -> List<Text> {
  all.filter_map(it => if ids.has(it.id_of()) { some(it.name_of()) } else { none })
}

pub fn in_words<T: Choice>(all: [T], ids: [Text]) -> Text {
  wording.listed(names(all, ids)) else "no {T.plural}"
}
