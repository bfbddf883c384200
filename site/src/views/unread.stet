// The notices about saved text that can't be read, each of which offers that text.
import browser
import widgets/dialog
import ../state/editing
import ../state/field_book
import ../state/saved_survey
import ../state/saved_tally
import ./handles

fn download(text: Text?, name: Str) {
  if text is some(found) { Files.download(File([found], name)) }
}

action ask_to_discard(text: Text) {
  skip if running

  agrees = await dialog.confirm(
    "Discard the tally's unreadable text?",
    detail: "Undo can't bring it back.",
    accept: "Discard",
    decline: "Keep",
    is_destructive: true,
  )

  if not agrees { return }
  editing.finish()
  saved_tally.discard(text)
}

pub view UnreadNotices() {
  // The notice waits for a drag to end, or the drawing would jump under the pointer.
  live is_example =
    saved_survey.is_stand_in or (editing.is_replacing_stand_in and handles.is_dragging)
  live kept_count = saved_tally.unread_texts.size

  if @is_example or saved_survey.is_unreadable {
    <div class="alert warning" role="alert">
      <p>
        if @is_example {
          "Your saved survey couldn't be read, so this is an example."
          if not field_book.tally.trees.is_empty() { " The tally is cut for its mill and error." }
        } else {
          "Your saved survey couldn't be read. Your next edit saves the one that's shown."
        }
      </p>
      <button on.click={download(saved_survey.text(), "unreadable-survey.txt")}>
        "Download the survey's text"
      </button>
    </div>
  }
  if saved_tally.unread_texts.first() is some(newest) {
    <div class="alert warning" role="alert">
      <p>
        "Your saved tally couldn't be read. Its text is kept until you discard it."
        if @kept_count > 1 { " This is the newest of {@kept_count} such texts." }
      </p>
      <button on.click={download(newest, "unreadable-tally.txt")}>
        "Download the tally's text"
      </button>
      <button class="ghost" on.click={ask_to_discard(newest)}>"Discard it"</button>
    </div>
  }
}
