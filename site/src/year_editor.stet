// The screens where staff enter a year, or correct one.
import drafts
import editing { Draft }
import locale
import messages { translate }
import router
import ../../share/lunar { LunarYear, Month, MonthLength, NewYearsDay }
import ../../src/years
import ./layout { Heading, Office, SaveOrCancel }
import ./wording
import ./years_screen { span_of }

view NewYearScreen() at "/years/new" in Office {
  live next_day = await Server.years.next_first_day()
  var draft = Draft<LunarYear>.blank().preset((edit new) => {
    if @next_day is some(day) { new.first_day.set(day) }
    new.lengths.set(List.filled(12, MonthLength(29)))
    new.leap.length.set(29)
    new.leap.switch(false)
  })

  <Heading
    title={translate("Enter a year")}
    about={translate("Copy it from the temple's almanac.")}
  />
  <form
    edits={edit @draft}
    key={1}
    on.submit={
      _ = await Server.years.add(form)
      router.push("/years")
    }
  >
    <drafts.Autosave name="year"/>
    <YearFields year={edit @draft}/>
    <SaveOrCancel on.cancel={router.push("/years")}/>
  </form>
}

view EditYearScreen(number: Int) at "/years/{number}/edit" in Office {
  live saved = await Server.years.to_correct(number)
  var draft = Draft.of(@saved)

  <Heading
    title="{number} · {wording.zodiac_year(number)}"
    about={translate("A correction moves everyone's days in this year.")}
  />
  <form
    edits={edit @draft}
    key={number}
    on.submit={
      await Server.years.correct(number, form)
      router.push("/years")
    }
  >
    <drafts.Autosave name="year"/>
    <YearFields year={edit @draft}/>
    <SaveOrCancel on.cancel={router.push("/years")}/>
  </form>
}

// Each month shows the day that it would begin on, for staff to check against their almanac.
view YearFields(edit year: Draft<LunarYear>) {
  live entered = @year.value()

  <div class="columns card">
    <div>
      <label>
        {translate("New Year's Day")} <input type="date" value={edit @year.first_day} required/>
      </label>
    </div>
    <LeapFields year={edit @year}/>
  </div>
  <h2>{translate("Days in each month")}</h2>
  <div class="lengths">
    for number in 1..=12 {
      // allow(old-index): the twelve lengths never move.
      <LengthField
        name={wording.month_name(number)}
        month={@entered?.ordinary_month(number)}
        length={edit @year.lengths[number - 1]}
      />
      if @year.leap.is_on() and @year.leap.number.value() == number {
        <LengthField
          class="leap"
          name={wording.month_name(number, is_leap: true)}
          month={@entered?.leap_month(number)}
          length={edit @year.leap.length}
        />
      }
    }
  </div>
  <output>
    if @entered is some(whole) { {span_of(whole)} }
  </output>
}

view LeapFields(edit year: Draft<LunarYear>) {
  <div class="stack leap-fields">
    <label>
      <input type="checkbox" checked={edit @year.leap}/> {translate("This year has a leap month")}
    </label>
    if @year.leap.is_on() {
      <select aria-label={translate("Repeated month")} value={edit @year.leap.number} required>
        <option value="">{translate("Which month is repeated?")}</option>
        for number in 1..=12 {
          <option value="{number}">{wording.month_name(number)}</option>
        }
      </select>
    }
  </div>
}

view LengthField(name: Str, month: Month?, edit length: Draft<MonthLength>, ...div) {
  <div role="radiogroup" aria-label={name} ...>
    <b>{name}</b>
    <time>{month.map(it => locale.date(it.first_day(), :month_and_day)) else "–"}</time>
    <label>
      <input
        type="radio"
        value="29"
        aria-label="{name}, {wording.days(29)}"
        checked={edit @length}
      />
      "29"
    </label>
    <label>
      <input
        type="radio"
        value="30"
        aria-label="{name}, {wording.days(30)}"
        checked={edit @length}
      />
      "30"
    </label>
  </div>
}
