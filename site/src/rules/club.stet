// The club's privileges, and her own habits. These are saved apart from her flights.
import json { Json }
import ./habits { Habits }
import ./privilege { Privilege }

pub data Club { privileges: List<Privilege>, habits: Habits = Habits {}, next_id: Int }

pub Club is Json

// Saves a privilege in the place of the one that has its id, or else at the end.
pub fn Club.put(edit self, privilege: Privilege) {
  @next_id = max(@next_id, privilege.id + 1)
  if @privileges.find_where(it => it.id == privilege.id) is some(at) {
    @privileges[at] = privilege
  } else {
    @privileges.push(privilege)
  }

  // Ids are given out in order, so one that's put back by Undo returns to its old place.
  @privileges.sort_by(it => it.id)
}

pub fn Club.add(edit self, privilege: Privilege) { @put(Privilege { ..privilege, id: @next_id }) }

pub fn Club.remove(edit self, id: Int) { @privileges.retain(it => it.id != id) }
