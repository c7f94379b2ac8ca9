// The club's privileges, and her own habits and days off. These are saved apart from her flights.
import json { Json }
import ./calendar { Span }
import ./days_off { DaysOff }
import ./habits { Habits }
import ./privilege { Privilege }

pub data Club {
  privileges: List<Privilege>,
  habits: Habits = Habits {},
  days_off: List<DaysOff> = [],
  next_id: Int,
}

pub Club is Json

// The next id is one that no privilege or stretch has. Each change claims to keep this.
pub spec fn has_a_fresh_id(club: Club) -> Bool {
  (every privilege in club.privileges { privilege.id < club.next_id })
    and every stretch in club.days_off { stretch.id < club.next_id }
}

// Saves a privilege in the place of the one that has its id, or else at the end.
pub fn Club.put(edit self, privilege: Privilege) {
  claim @privileges.has(privilege) and @habits == old @habits and @days_off == old @days_off
  claim @next_id > privilege.id and @next_id >= old @next_id
  claim every other in old @privileges { other.id == privilege.id or @privileges.has(other) }
  claim @privileges.size
    == (old @privileges).size
      + if (old @privileges).any(it => it.id == privilege.id) { 0 } else { 1 }
  claim if has_a_fresh_id(old self) { has_a_fresh_id(self) }

  @next_id = max(@next_id, privilege.id + 1)
  if @privileges.find_where(it => it.id == privilege.id) is some(at) {
    @privileges[at] = privilege
  } else {
    @privileges.push(privilege)
  }

  // Ids are given out in order, so one that's put back by Undo returns to its old place.
  @privileges.sort_by(it => it.id)
}

pub fn Club.add(edit self, privilege: Privilege) {
  claim @privileges.has(Privilege { ..privilege, id: old @next_id }) and @next_id > old @next_id
  claim every other in old @privileges { other.id == old @next_id or @privileges.has(other) }
  claim if has_a_fresh_id(old self) {
    has_a_fresh_id(self) and every other in old @privileges { @privileges.has(other) }
  }

  @put(Privilege { ..privilege, id: @next_id })
}

pub fn Club.remove(edit self, id: Int) {
  claim self == Club { ..old self, privileges: (old @privileges).filter(it => it.id != id) }
  claim if has_a_fresh_id(old self) { has_a_fresh_id(self) }

  @privileges.retain(it => it.id != id)
}

// Undoes `remove`.
pub fn Club.restore(edit self, privilege: Privilege) {
  // The privilege comes back, unless another tab has saved it meanwhile. The others don't change.
  claim if (old @privileges).any(it => it.id == privilege.id) {
    self == old self
  } else {
    is_permutation(@privileges, old @privileges + [privilege])
      and @habits == old @habits
      and @days_off == old @days_off
  }

  claim if has_a_fresh_id(old self) { has_a_fresh_id(self) }

  if not @privileges.any(it => it.id == privilege.id) { @put(privilege) }
}

// Saves a stretch in the place of the one that has this id, or else as a new one.
pub fn Club.put_days_off(edit self, days: Span, reason: Str, replacing: Int?) {
  spec made = DaysOff { id: replacing else old @next_id, days, reason }
  claim @days_off == (old @days_off).filter(it => it.id != made.id) + [made]
  claim @privileges == old @privileges and @habits == old @habits
  claim if has_a_fresh_id(old self) { has_a_fresh_id(self) }
  claim if has_a_fresh_id(old self) and replacing is none { @days_off == old @days_off + [made] }

  id = replacing else @next_id
  @next_id = max(@next_id, id + 1)
  @remove_days_off(id)
  @days_off.push(DaysOff { id, days, reason })
}

pub fn Club.remove_days_off(edit self, id: Int) {
  claim self == Club { ..old self, days_off: (old @days_off).filter(it => it.id != id) }
  claim if has_a_fresh_id(old self) { has_a_fresh_id(self) }

  @days_off.retain(it => it.id != id)
}

// Undoes `remove_days_off`, unless another tab has saved the stretch meanwhile.
pub fn Club.restore_days_off(edit self, stretch: DaysOff) {
  spec is_back = not (old @days_off).any(it => it.id == stretch.id)
  claim @days_off == old @days_off + if is_back { [stretch] } else { [] }
  claim @privileges == old @privileges and @habits == old @habits
  claim if has_a_fresh_id(old self) { has_a_fresh_id(self) }

  if @days_off.any(it => it.id == stretch.id) { return }
  @put_days_off(stretch.days, stretch.reason, stretch.id)
}
