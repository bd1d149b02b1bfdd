// The form in which a member makes their own choices for reminders by mail.
import drafts
import editing { Draft }
import messages { translate }
import ../../share/reminder_choices { Choices, Language, first_choices }
import ../../src/reminders
import ./layout { Field }
import ./wording

pub fn page_language() -> Language {
  if wording.is_chinese() { :chinese } else { :english }
}

// Give this the page's language as its key, since that's what it starts with.
pub view ReminderCard(saved: Choices?) {
  var draft = Draft.of(saved else first_choices(page_language()))
  var is_saved = false

  <form
    id="reminders"
    class="card"
    edits={edit @draft}
    key={1}
    on.input={@is_saved = false}
    on.submit={
      await Server.reminders.choose(page_language(), form)
      @is_saved = true
    }
  >
    <h2>{translate("Your reminders by mail")}</h2>
    <p class="muted">
      {translate(
        "One mail at 07:00 in Tainan, when a day is near and on the day itself. Only you can see or change these choices."
      )}
    </p>
    <drafts.Autosave name="reminders"/>
    <label>
      <input type="checkbox" checked={edit @draft.is_on}/> {translate("Send me reminders")}
    </label>
    <div class="columns pair">
      <Field
        label={translate("Days ahead")}
        inputmode="numeric"
        value={edit @draft.days_ahead}
        required
      />
      <label>
        {translate("Mail language")}
        <select value={edit @draft.language}>
          <option value="english" lang="en">"English"</option>
          <option value="chinese" lang="zh-TW">"繁體中文 (Traditional Chinese)"</option>
        </select>
      </label>
    </div>
    <div>
      <label>
        <input type="checkbox" aria-describedby="who-reads" checked={edit @draft.has_names}/> {
          translate("Name our remembrance days")
        }
      </label>
      <small id="who-reads" class="muted">
        {translate(
          "Whoever runs the temple's mail could read what's sent. A remembrance day's dates are sent even without its name, but its note never is."
        )}
      </small>
    </div>
    <footer>
      <span role="status">
        if @is_saved {
          {
            if saved?.is_on == true {
              translate("Saved. Your reminders are on.")
            } else {
              translate("Saved. Your reminders are off.")
            }
          }
        }
      </span>
      <button>{translate("Save my choices")}</button>
    </footer>
  </form>
}
