// The club's privileges, and her own habits. These are saved apart from her flights.
import json { Json }
import ./habits { Habits }
import ./privilege { Privilege }

pub data Club { privileges: List<Privilege>, habits: Habits = Habits {}, next_id: Int }

pub Club is Json

// The next id is one that no privilege has. Each change claims to keep this.
pub spec fn has_a_fresh_id(club: Club) -> Bool {
  every privilege in club.privileges { privilege.id < club.next_id }
}

// Saves a privilege in the place of the one that has its id, or else at the end.
pub fn Club.put(edit self, privilege: Privilege) {
  claim @privileges.has(privilege) and @habits == old @habits
  claim @next_id > privilege.id and @next_id >= old @next_id
  claim every other in old @privileges { other.id == privilege.id or @privileges.has(other) }
  claim @privileges.size
    == (old @privileges).size
      + if (old @privileges).any(it => it.id == privilege.id) { 0 } else { 1 }
  claim if has_a_fresh_id(old self) { has_a_fresh_id(self) }

  @next_id = max(@next_id, privilege.id + 1)
  if @privileges.find_where(it => it.id == privilege.id) is some(at) {
    @privileges[at] = privilege
  } else {
    @privileges.push(privilege)
  }

  // Ids are given out in order, so one that's put back by Undo returns to its old place.
  @privileges.sort_by(it => it.id)
}

pub fn Club.add(edit self, privilege: Privilege) {
  claim @privileges.has(Privilege { ..privilege, id: old @next_id }) and @next_id > old @next_id
  claim every other in old @privileges { other.id == old @next_id or @privileges.has(other) }
  claim if has_a_fresh_id(old self) {
    has_a_fresh_id(self) and every other in old @privileges { @privileges.has(other) }
  }

  @put(Privilege { ..privilege, id: @next_id })
}

pub fn Club.remove(edit self, id: Int) {
  claim self == Club { ..old self, privileges: (old @privileges).filter(it => it.id != id) }
  claim if has_a_fresh_id(old self) { has_a_fresh_id(self) }

  @privileges.retain(it => it.id != id)
}

// Undoes `remove`.
pub fn Club.restore(edit self, privilege: Privilege) {
  // The privilege comes back, unless another tab has saved it meanwhile. The others don't change.
  claim if (old @privileges).any(it => it.id == privilege.id) {
    self == old self
  } else {
    is_permutation(@privileges, old @privileges + [privilege]) and @habits == old @habits
  }

  claim if has_a_fresh_id(old self) { has_a_fresh_id(self) }

  if not @privileges.any(it => it.id == privilege.id) { @put(privilege) }
}
