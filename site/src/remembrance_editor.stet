// The screens where a household adds a remembrance day, or edits one.
import drafts
import editing { Draft }
import messages { translate }
import router
import ../../share/lunar { LunarYear }
import ../../src/households
import ../../src/remembrances { Occasion, Remembrance }
import ../../src/years
import ./household_screen { NoHousehold }
import ./layout { Field, Heading, SaveOrCancel, Shell }
import ./passing_fields { FillInFromGregorian, WhichMonthQuestion, forget_answer }
import ./wording
import ./yearly_fields { Preview, YearlyFields, set_usual_choices }

view NewRemembranceScreen() at "/ancestors/new" in Shell {
  live household = await Server.households.mine()
  live entered = await Server.years.list()
  var draft = Draft<Remembrance>.blank().preset((edit new) => {
    new.occasion.set(:passing)
    set_usual_choices(edit new.when)
  })

  <Heading title={translate("Add a day")} about={wording.privacy()}/>
  if @household is some(household) {
    <div class="columns editor">
      <form
        class="card"
        edits={edit @draft}
        key={1}
        on.submit={
          id = await Server.remembrances.add(form)
          router.push("/ancestors/{id}")
        }
      >
        // What was begun for one household mustn't come back in another's form.
        <drafts.Autosave name="day for {household.roster.household_id}"/>
        <RemembranceFields day={edit @draft} entered={@entered}/>
        <SaveOrCancel on.cancel={router.push("/ancestors")}/>
      </form>
      <Preview when={@draft.when.value()}/>
    </div>
  } else {
    <NoHousehold/>
  }
}

view EditRemembranceScreen(id: Text) at "/ancestors/{id}/edit" in Shell {
  live saved = await Server.remembrances.one(id)
  live entered = await Server.years.list()
  var draft = Draft.of(@saved.remembrance)

  <Heading
    title={@saved.remembrance.name}
    about={wording.privacy()}
    in_history={translate("Edit a day")}
  />
  <div class="columns editor">
    <form
      class="card"
      edits={edit @draft}
      key={id}
      on.submit={
        await Server.remembrances.update(id, form)
        router.push("/ancestors/{id}")
      }
    >
      <drafts.Autosave name="day"/>
      <RemembranceFields day={edit @draft} entered={@entered}/>
      <SaveOrCancel on.cancel={router.push("/ancestors/{id}")}/>
    </form>
    <Preview when={@draft.when.value()}/>
  </div>
}

view RemembranceFields(edit day: Draft<Remembrance>, entered: List<LunarYear>) {
  <Field label={translate("Who is remembered")} value={edit @day.name} required/>
  <div class="columns pair">
    <label>
      {translate("Occasion")}
      <select value={edit @day.occasion}>
        for occasion in Occasion.all {
          <option value={occasion.name}>{wording.occasion(occasion)}</option>
        }
      </select>
    </label>
    <Field
      label={translate("Lunar year, if known")}
      inputmode="numeric"
      value={edit @day.year}
      on.input={forget_answer(edit @day)}
    />
  </div>
  <FillInFromGregorian day={edit @day}/>
  <YearlyFields when={edit @day.when} on.month_change={forget_answer(edit @day)}>
    <WhichMonthQuestion day={edit @day} entered={entered}/>
  </YearlyFields>
  <div>
    <label>
      {translate("Offerings and other notes")} <textarea value={edit @day.note}></textarea>
    </label>
  </div>
}
