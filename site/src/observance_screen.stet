// One observance, with where it falls in each year.
import messages { translate }
import ../../src/observances
import ./layout { Heading, Shell }
import ./schedule { Choices, Schedule }

view ObservanceScreen(id: Text) at "/observances/{id}" in Shell {
  live listed = await Server.observances.one(id)
  live observance = @listed.observance

  <Heading title={@observance.name}/>
  if not @observance.about.is_blank() { <p class="written">{@observance.about}</p> }
  <Choices when={@observance.when} next={@listed.next}/>
  <h2>{translate("Year by year")}</h2>
  <Schedule when={@observance.when}/>
}
