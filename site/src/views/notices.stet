// Warns her when the page isn't showing her own flights and her own club's rules.
import ../rules/sample { sample_club }
import ../state/saved

pub view Notices(on.rules) {
  if saved.is_unreadable {
    <p class="alert danger" role="alert">
      "Some of what was saved in this browser couldn’t be read, so the sample is shown in its place."
    </p>
  }
  if saved.book.has_sample() {
    <div class="notice">
      <p>"This logbook has made-up sample flights, so that you can try things out."</p>
      <button class="small" on.click={saved.remove_sample()}>"Remove the sample flights"</button>
    </div>
  } else if saved.privileges == sample_club().privileges {
    <div class="notice">
      <p>
        "These privileges are only examples. Change them to match your club’s before you rely on them."
      </p>
      <button class="small" on.click={on.rules()}>"See the rules"</button>
    </div>
  }
}
