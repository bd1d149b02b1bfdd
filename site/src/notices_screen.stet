// Where staff post notices, and edit or delete them.
import calls
import editing { Draft }
import icons { Icon }
import messages { translate }
import widgets/dialog
import ../../src/notices { Notice, Posted }
import ../../src/observances { Listed }
import ./layout { DeleteButton, Field, Heading, Office, SaveOrCancel }
import ./notice_card { NoticeCard }
import ./wording

view NoticesScreen() at "/notices" in Office {
  live all = await Server.notices.all()
  live subjects = await Server.observances.list()
  var is_adding = false

  <Heading
    title={translate("Notices")}
    about={translate("Households see these beside what's coming up.")}
  >
    <button class="primary" on.click={@is_adding = true}>
      <Icon name={icons.plus}/>{translate("Post a notice")}
    </button>
  </Heading>
  if @is_adding {
    <NewNotice subjects={@subjects} on.close={@is_adding = false}/>
  }
  if @all.is_empty() { <p class="empty">{translate("There are no notices.")}</p> }
  for posted in @all { <OwnNotice posted={posted} subjects={@subjects}/> }
}

view OwnNotice(posted: Posted, subjects: List<Listed>) {
  live decision = calls.deciding_on(posted.notice)
  var is_editing = false

  <NoticeCard posted={posted}>
    <button
      class="end"
      aria-label={wording.edit_label(posted.notice.title)}
      on.click={@is_editing = true}
    >
      {translate("Edit")}
    </button>
    <DeleteButton
      name={posted.notice.title}
      on.confirm={await Server.notices.remove(posted.id, @decision.seen)}
    />
  </NoticeCard>
  if @is_editing {
    <NoticeEditor posted={posted} subjects={subjects} on.close={@is_editing = false}/>
  }
}

view NewNotice(subjects: List<Listed>, on.close) {
  var draft = Draft<Notice>.blank()

  <dialog.AlertDialog aria-label={translate("New notice")} on.close={on.close()}>
    <form
      edits={edit @draft}
      key={1}
      on.submit={
        await Server.notices.add(form)
        on.close()
      }
    >
      <h2>{translate("New notice")}</h2>
      <NoticeFields notice={edit @draft} subjects={subjects}/>
      <SaveOrCancel on.cancel={on.close()}/>
    </form>
  </dialog.AlertDialog>
}

view NoticeEditor(posted: Posted, subjects: List<Listed>, on.close) {
  var draft = Draft.of(posted.notice)

  <dialog.AlertDialog aria-label={translate("Edit the notice")} on.close={on.close()}>
    <form
      edits={edit @draft}
      key={posted.id}
      on.submit={
        await Server.notices.update(posted.id, form)
        on.close()
      }
    >
      <h2>{translate("Edit the notice")}</h2>
      <NoticeFields notice={edit @draft} subjects={subjects}/>
      <SaveOrCancel on.cancel={on.close()}/>
    </form>
  </dialog.AlertDialog>
}

view NoticeFields(edit notice: Draft<Notice>, subjects: List<Listed>) {
  <Field label={translate("Title")} value={edit @notice.title} required/>
  <div><label>{translate("Message")} <textarea value={edit @notice.body}></textarea></label></div>
  <label>
    {translate("Who sees it")}
    <select value={edit @notice.observance_id}>
      <option value="">{translate("Everyone")}</option>
      <optgroup label={translate("Households that follow…")}>
        for subject in subjects {
          <option value={subject.id}>{subject.observance.name}</option>
        }
      </optgroup>
    </select>
  </label>
  <Field
    label={translate("Last day to show it")}
    type="date"
    value={edit @notice.last_day}
    required
  />
}
