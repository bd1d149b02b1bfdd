// A household's remembrance days, and each one by itself.
import calls
import icons { Icon }
import messages { translate }
import router
import ../../src/remembrances { Listed, Remembrance }
import ./household_screen { NoHousehold }
import ./layout { DeleteButton, Heading, Shell }
import ./schedule { DayFacts, NextDate, Schedule }
import ./wording

view RemembrancesScreen() at "/ancestors" in Shell {
  live days = await Server.remembrances.list()

  <Heading title={translate("Remembrance days")} about={wording.privacy()}>
    if @days is not none {
      <a class="button primary" href="/ancestors/new">
        <Icon name={icons.plus}/>{translate("Add a day")}
      </a>
    }
  </Heading>
  match @days {
    none => <NoHousehold/>
    some([]) => <p class="empty">
      {translate(
        "Add the day of an ancestor's passing or birth, and it will come round on the right date each year."
      )}
    </p>
    some(all) => <ul class="tablets">
      for listed in all { <Tablet listed={listed}/> }
    </ul>
  }
}

// It's drawn like the tablets on a family's altar.
view Tablet(listed: Listed) {
  live day = listed.remembrance

  <li>
    <a href="/ancestors/{listed.id}" aria-label={@day.name}>
      <Icon name={icons.flame}/>
      <b>{@day.name}</b>
      <small>{occasion_and_year(@day)}</small>
      <span>{wording.month_and_day(@day.when.month, @day.when.day)}</span>
    </a>
    <p><small>{translate("Next date")}</small> " " <NextDate next={listed.next}/></p>
  </li>
}

view RemembranceScreen(id: Text) at "/ancestors/{id}" in Shell {
  live opened = await Server.remembrances.one(id)
  live day = @opened.remembrance
  live decision = calls.deciding_on(@day)

  <Heading
    title={@day.name}
    about={occasion_and_year(@day)}
    in_history={translate("Remembrance day")}
  >
    <a class="button" href="/ancestors/{id}/edit">{translate("Edit")}</a>
    <DeleteButton
      name={@day.name}
      warning={translate("It will be gone for everyone in your household.")}
      on.confirm={
        await Server.remembrances.remove(id, @decision.seen)
        router.replace("/ancestors")
      }
    />
  </Heading>
  if not @day.note.is_blank() { <p class="written">{@day.note}</p> }
  <DayFacts when={@day.when} next={@opened.next} hundredth={@opened.hundredth}/>
  <h2>{translate("Year by year")}</h2>
  <Schedule when={@day.when}/>
}

fn occasion_and_year(day: Remembrance) -> Text {
  occasion = wording.occasion(day.occasion)
  if day.year is some(year) { "{occasion} · {year}" } else { occasion }
}
