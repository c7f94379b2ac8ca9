// Warns her when the page isn't showing her own flights and her own club's rules.
import browser
import widgets/dialog
import ../rules/sample { sample_club }
import ../state/saved { Part }
import ../state/unread { Unread }

pub view Notices(on.rules) {
  for at, found in unread.texts key at {
    <UnreadWarning
      found={found}
      number={unread.texts[..at + 1].count(it => it.part == found.part)}
    />
  }
  if saved.book.has_sample() {
    <div class="notice">
      <p>"This logbook has made-up sample flights, so that you can try things out."</p>
      <button class="small" on.click={saved.remove_sample()}>"Remove the sample flights"</button>
    </div>
  } else if saved.privileges == sample_club().privileges {
    <div class="notice">
      <p>
        "These privileges are only examples. Change them to match your club’s before you rely on them."
      </p>
      <button class="small" on.click={on.rules()}>"See the rules"</button>
    </div>
  }
}

table noun(part: Part) -> Str {
  :logbook => "logbook"
  :club    => "club rules"
}

// `number` tells it from others of its kind.
view UnreadWarning(found: Unread, number: Int) {
  live name = "unreadable {noun(found.part)}" + (if number > 1 { " {number}" } else { "" })

  <div class="unread alert danger" role="alert">
    <p>
      "What was saved in this browser as your {noun(found.part)} couldn’t be read"
      if found.is_set_aside { "." } else { ", so the sample is shown in its place." }
      " The text is kept until you discard it."
    </p>
    <button
      class="small"
      aria-label="Download the {@name}"
      on.click={Files.download(File([found.text], "{@name.replace(" ", "-")}.txt"))}
    >
      "Download"
    </button>
    <button class="small" aria-label="Discard the {@name}" on.click={ask_to_discard(found, @name)}>
      "Discard"
    </button>
  </div>
}

action ask_to_discard(found: Unread, name: Text) {
  skip if running

  if await dialog.confirm(
    "Discard the {name}?",
    detail: "This can’t be undone, so download the text first if you may want it. What you’ve saved since is kept.",
    accept: "Discard it",
    is_destructive: true,
  ) {
    unread.discard(found)
  }
}
