// All of a conveyancer's chains, as they're saved in her browser. There's always at least one.
import json { Json }
import ./chain { Chain }

pub data Matter { key id: Int, chain: Chain }

pub data Cabinet { matters: List<Matter>, last_opened: Int, next_id: Int } where matters.size >= 1

pub Cabinet is Json

pub fn Cabinet.new(take chain: Chain) -> Cabinet {
  Cabinet { matters: [Matter { id: 1, chain }], last_opened: 1, next_id: 2 }
}

// Another tab may have deleted this matter, and then the first stands in for it.
pub fn Cabinet.find(self, id: Int) -> Matter {
  @matters[@matters.find_where(it => it.id == id) else 0]
}

// Returns false if another tab has changed or deleted the matter since it was seen.
pub fn Cabinet.put(edit self, seen: Matter, changed: Chain) -> Bool {
  claim result == ((old self).find(seen.id) == seen)
  claim if result {
    identical(@find(seen.id), Matter { id: seen.id, chain: changed })
  }

  claim result or identical(self, old self)

  // Nothing is lost but the very version that she was looking at.
  claim every other in old @matters { other == seen or holds(@matters, other) }

  position = @matters.find_where(it => it.id == seen.id) else return false
  if @matters[position] != seen { return false }
  @matters[position].chain = changed
  true
}

// Returns the new matter's id.
pub fn Cabinet.add(edit self, take chain: Chain) -> Int {
  claim identical(@matters, old @matters + [Matter { id: result, chain: old chain }])
  claim old @next_id <= result < @next_id

  @matters.push(Matter { id: @next_id, chain })
  @next_id += 1
  @next_id - 1
}

// If this was the only matter, `blank` takes its place.
pub fn Cabinet.remove(edit self, id: Int, take blank: Chain) {
  claim every matter in @matters { matter.id != id }
  claim every other in old @matters { other.id == id or holds(@matters, other) }

  if @matters.all(it => it.id == id) { _ = @add(blank) }
  @matters.retain(it => it.id != id)
}

pub spec fn holds(matters: [Matter], wanted: Matter) -> Bool {
  any matter in matters { identical(matter, wanted) }
}
