// The screens where a household adds a remembrance day, or edits one.
import drafts
import editing { Draft }
import messages { translate }
import router
import ../../share/lunar { LunarDate, LunarYear }
import ../../src/households
import ../../src/remembrances { Occasion, Remembrance, WhichMonth, YearOfEvent }
import ../../src/years
import ./converter { FromGregorian }
import ./household_screen { NoHousehold }
import ./layout { Field, Heading, SaveOrCancel, Shell }
import ./wording
import ./yearly_fields { Preview, YearlyFields, set_usual_choices }

view NewRemembranceScreen() at "/ancestors/new" in Shell {
  live household = await Server.households.mine()
  live entered = await Server.years.list()
  var draft = Draft<Remembrance>.blank().preset((edit new) => {
    new.occasion.set(:passing)
    set_usual_choices(edit new.when)
  })

  <Heading title={translate("Add a day")} about={wording.privacy()}/>
  if @household is some(household) {
    <div class="columns editor">
      <form
        class="card"
        edits={edit @draft}
        key={1}
        on.submit={
          id = await Server.remembrances.add(form)
          router.push("/ancestors/{id}")
        }
      >
        // What was begun for one household mustn't come back in another's form.
        <drafts.Autosave name="day for {household.roster.household_id}"/>
        <RemembranceFields day={edit @draft} entered={@entered}/>
        <SaveOrCancel on.cancel={router.push("/ancestors")}/>
      </form>
      <Preview when={@draft.when.value()}/>
    </div>
  } else {
    <NoHousehold/>
  }
}

view EditRemembranceScreen(id: Text) at "/ancestors/{id}/edit" in Shell {
  live saved = await Server.remembrances.one(id)
  live entered = await Server.years.list()
  var draft = Draft.of(@saved.remembrance)

  <Heading
    title={@saved.remembrance.name}
    about={wording.privacy()}
    in_history={translate("Edit a day")}
  />
  <div class="columns editor">
    <form
      class="card"
      edits={edit @draft}
      key={id}
      on.submit={
        await Server.remembrances.update(id, form)
        router.push("/ancestors/{id}")
      }
    >
      <drafts.Autosave name="day"/>
      <RemembranceFields day={edit @draft} entered={@entered}/>
      <SaveOrCancel on.cancel={router.push("/ancestors/{id}")}/>
    </form>
    <Preview when={@draft.when.value()}/>
  </div>
}

view RemembranceFields(edit day: Draft<Remembrance>, entered: List<LunarYear>) {
  live asks_which_month = @day.occasion.value() is some(:passing)
    and @day.when.month.value() is some(month)
    and entered.any(year => @day.year.value() == year.number() and year.repeats(month))

  fn fill_in(date: LunarDate) {
    @day.year.set(YearOfEvent.of(date.year))
    @day.when.month.set(date.month)
    @day.when.day.set(date.day)
    @day.when.if_doubled.set(if date.is_leap { :leap } else { :ordinary })
    @day.passed_in.set(if date.is_leap { :leap } else { :ordinary })
  }

  // An answer about one month mustn't be taken for an answer about another.
  fn forget_answer() { @day.passed_in.set(none) }

  <Field label={translate("Who is remembered")} value={edit @day.name} required/>
  <div class="columns pair">
    <label>
      {translate("Occasion")}
      <select value={edit @day.occasion}>
        for occasion in Occasion.all {
          <option value={occasion.name}>{wording.occasion(occasion)}</option>
        }
      </select>
    </label>
    <Field
      label={translate("Lunar year, if known")}
      inputmode="numeric"
      value={edit @day.year}
      on.input={forget_answer()}
    />
  </div>

  // The date that's looked up isn't in the draft, so it would be stored and quoted by itself.
  <details data-never-store="">
    <summary>{translate("I only know the Gregorian date")}</summary>
    <div class="stack">
      <FromGregorian>
        view beside(date) {
          <button type="button" on.click={fill_in(date)}>{translate("Use this date")}</button>
        }
      </FromGregorian>
    </div>
  </details>
  <YearlyFields when={edit @day.when} on.month_change={forget_answer()}>
    if @asks_which_month {
      <fieldset>
        <legend>{translate("That year repeats this month. Which was the passing in?")}</legend>
        for which in WhichMonth.all {
          <label>
            <input type="radio" value={which.name} checked={edit @day.passed_in}/> {
              wording.passed_in(which)
            }
          </label>
        }
      </fieldset>
    }
  </YearlyFields>
  <div>
    <label>
      {translate("Offerings and other notes")} <textarea value={edit @day.note}></textarea>
    </label>
  </div>
}
