// The club's privileges, each with its conditions in words.
import icons { Icon }
import widgets/toasts
import ../rules/privilege { Privilege }
import ../state/saved
import ./privilege_form { PrivilegeForm }
import ./words

type Editing = adding | changing(Privilege)

pub view RulesCard() {
  var editing: Editing? = none

  <section class="card stack" aria-labelledby="rules-title">
    <div class="row">
      <h2 id="rules-title">"Your club’s privileges"</h2>
      <button class="primary end" on.click={@editing = :adding}>
        <Icon name={icons.plus}/>"Add a privilege"
      </button>
    </div>
    <p class="muted">
      "Copy these from your club’s own rules. The page knows only what you enter here."
    </p>
    <ul class="rules" tabindex="-1">
      for privilege in saved.privileges {
        <Rule privilege={privilege} on.edit={@editing = :changing(privilege)}/>
      }
    </ul>
  </section>
  match @editing {
    none => {}
    some(:adding) => <PrivilegeForm key="new" original={none} on.close={@editing = none}/>
    some(:changing(privilege)) => <PrivilegeForm
      key={privilege.id}
      original={privilege}
      on.close={@editing = none}
    />
  }
}

view Rule(privilege: Privilege, on.edit) {
  <li>
    <div>
      <h3>{privilege.name}</h3>
      if privilege.governs is not :nothing {
        <span class="badge">{words.governed(privilege.governs)}</span>
      }
      <ul>
        for i, condition in privilege.conditions key i { <li>{words.rule(condition)}</li> }
      </ul>
    </div>
    <button class="ghost icon small" aria-label="Change {privilege.name}" on.click={on.edit()}>
      <Icon name={icons.pencil}/>
    </button>
    <button
      class="ghost icon small"
      aria-label="Delete {privilege.name}"
      on.click={delete(privilege)}
    >
      <Icon name={icons.trash_2}/>
    </button>
  </li>
}

action delete(privilege: Privilege) {
  overlap if running

  saved.remove_privilege(privilege.id)
  if await toasts.show_with_button("Deleted “{privilege.name}”.", "Undo") {
    saved.restore_privilege(privilege)
  }
}
