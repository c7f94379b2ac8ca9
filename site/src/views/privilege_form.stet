// The dialog in which she enters one of her club's privileges.
import icons { Icon }
import widgets/dialog
import ../rules/calendar { Unit }
import ../rules/flight { Launch, Role }
import ../rules/privilege { Condition, Governs, Privilege }
import ../rules/typed_condition { TypedCondition, typed_from }
import ../state/saved
import ./words

const governs_choices: List<Governs> =
  [Governs.nothing, :all_solo] + Launch.all.map(it => Governs.solo_by(it))

// `original` is none for a new privilege.
pub view PrivilegeForm(original: Privilege?, on.close) {
  var name = original?.name else ""

  // A new privilege starts on no choice, since a wrong guess could have a plan send her solo.
  var governs_at: Int? = governs_choices.find_where(it => some(it) == original?.governs)
  var rows = first_rows(original)
  var problem: Text? = none

  fn save() {
    if @name.is_blank() { return refuse("Give the privilege a name.") }
    var conditions = List<Condition>()
    for at, row in copy @rows {
      conditions.push(row.read() catch mistake {
        return refuse("Condition {at + 1}: {mistake.advice}")
      })
    }

    choice = @governs_at
      else return refuse("Under “Solo flying”, choose whether you need this to fly solo.")
    privilege = Privilege {
      id: original?.id else 0,
      name: @name.trim(),
      conditions,
      governs: governs_choices[choice],
    }

    if original is none { saved.add_privilege(privilege) } else { saved.put_privilege(privilege) }
    on.close()
  }

  fn refuse(reason: Str) { @problem = reason }

  fn add_row() {
    @rows.push(TypedCondition { id: (@rows.last()?.id else 0) + 1 })
  }

  <dialog.AlertDialog
    class="privilege-form"
    aria-labelledby="privilege-title"
    on.close={on.close()}
  >
    <form on.submit={save()}>
      <h2 id="privilege-title">
        if original is none { "Add a privilege" } else { "Change this privilege" }
      </h2>
      <div class="pair">
        <label>"Name" <input placeholder="Take a passenger" autofocus value={edit @name}/></label>
        <label>
          "Solo flying"
          <select value={edit @governs_at}>
            if original is none { <option value=""></option> }
            for at, choice in governs_choices key at {
              <option value="{at}">{words.governed(choice)}</option>
            }
          </select>
        </label>
      </div>
      <p class="muted">"It holds on a day only if all of these conditions are met."</p>
      for at, row in @rows {
        <ConditionFields
          number={at + 1}
          row={edit @rows[at]}
          is_only={@rows.size == 1}
          on.remove={@rows.retain(it => it.id != row.id)}
        />
      }
      <div>
        <button type="button" class="small" on.click={add_row()}>
          <Icon name={icons.plus}/>"Add a condition"
        </button>
      </div>
      if @problem is some(reason) { <p class="alert danger" role="alert">{reason}</p> }
      <footer>
        <button type="button" class="ghost" on.click={on.close()}>"Cancel"</button>
        <button class="primary">"Save"</button>
      </footer>
    </form>
  </dialog.AlertDialog>
}

fn first_rows(original: Privilege?) -> List<TypedCondition> {
  privilege = original else return [TypedCondition { id: 0 }]
  List.filled_by(privilege.conditions.size, at => typed_from(privilege.conditions[at], at))
}

// The fields read as a sentence: at least 3 launches, solo, by any method, in the last 90 days.
view ConditionFields(number: Int, edit row: TypedCondition, is_only: Bool, on.remove) {
  <div class="condition-fields" role="group" aria-label="Condition {number}">
    <span>
      "At least"
      <input aria-label="Amount {number}" autocomplete="off" value={edit @row.amount}/>
      <select aria-label="Measure {number}" value={edit @row.measure}>
        <option value="launches">"launches"</option>
        <option value="minutes">"hours"</option>
      </select>
    </span>
    <select aria-label="Role {number}" value={edit @row.role}>
      <option value="">"solo or dual"</option>
      for role in Role.all {
        <option value={role.name}>{role.label.lower_ascii()}</option>
      }
    </select>
    <select aria-label="Launch {number}" value={edit @row.launch}>
      <option value="">"by any launch"</option>
      for launch in Launch.all {
        <option value={launch.name}>"by {launch.label.lower_ascii()}"</option>
      }
    </select>
    <span>
      "in the last"
      <input
        aria-label="Period {number}"
        inputmode="numeric"
        autocomplete="off"
        value={edit @row.length}
      />
      <select aria-label="Unit {number}" value={edit @row.unit}>
        for unit in Unit.all { <option value={unit.name}>{unit.name}</option> }
      </select>
    </span>
    <button
      type="button"
      class="ghost icon small end"
      aria-label="Remove condition {number}"
      disabled={is_only}
      on.click={on.remove()}
    >
      <Icon name={icons.x}/>
    </button>
  </div>
}
