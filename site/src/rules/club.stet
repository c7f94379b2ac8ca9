// The club's privileges, and her own habits. These are saved apart from her flights.
import json { Json }
import ./habits { Habits }
import ./privilege { Privilege }

pub data Club { privileges: List<Privilege>, habits: Habits = Habits {}, next_id: Int }

pub Club is Json
