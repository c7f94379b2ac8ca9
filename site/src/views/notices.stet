// Warns her when the page isn't showing her own flights.
import ../state/saved

pub view Notices() {
  if saved.is_unreadable {
    <p class="alert danger" role="alert">
      "Some of what was saved in this browser couldn’t be read, so the sample is shown in its place."
    </p>
  }
  if saved.book.has_sample() {
    <div class="notice">
      <p>
        "The sample flights here are made up, and so are the first rules. Try anything you like."
      </p>
      <button class="small" on.click={saved.remove_sample()}>"Remove the sample flights"</button>
    </div>
  }
}
