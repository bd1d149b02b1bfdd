// One observance, with where it falls in each year.
import calls
import messages { translate }
import router
import ../../src/account
import ../../src/following
import ../../src/notices
import ../../src/observances
import ./follow_switch { FollowSwitch }
import ./layout { DeleteButton, Heading, Shell }
import ./notice_card { NoticeCard }
import ./schedule { DayFacts, Schedule }

view ObservanceScreen(id: Text) at "/observances/{id}" in Shell {
  live listed = await Server.observances.one(id)
  live is_staff = await Server.account.is_staff()
  live followed = await Server.following.mine()
  live pinned = await Server.notices.about(id)
  live observance = @listed.observance
  live decision = calls.deciding_on(@observance)

  <Heading title={@observance.name}>
    if @followed is some(ids) {
      <label>
        <FollowSwitch id={id} name={@observance.name} followed={ids}/> {translate("Follow")}
      </label>
    }
    if @is_staff {
      <a class="button" href="/observances/{id}/edit">{translate("Edit")}</a>
      <DeleteButton
        name={@observance.name}
        warning={translate(
          "It will leave every household's calendar, and its notices will go too."
        )}
        on.confirm={
          await Server.observances.remove(id, @decision.seen)
          router.replace("/observances")
        }
      />
    }
  </Heading>
  if not @observance.about.is_blank() { <p class="written">{@observance.about}</p> }
  <DayFacts when={@observance.when} next={@listed.next}/>
  for posted in @pinned { <NoticeCard posted={posted}/> }
  <h2>{translate("Year by year")}</h2>
  <Schedule when={@observance.when}/>
}
