// The list of the temple's observances.
import fields
import icons { Icon }
import locale
import messages { translate }
import time { Date }
import extra/data_table
import ../../src/account
import ../../src/following
import ../../src/observances { Listed }
import ./follow_switch { FollowSwitch }
import ./layout { Heading, Shell }
import ./wording

// `place` is its place in the lunar year, which is what the lunar date's column sorts by.
data Row { id: Text, name: Text, place: Text, lunar: Text, next: Date? }

Row is fields.Fields

fn row_for(listed: Listed) -> Row {
  when = listed.observance.when
  Row {
    id: listed.id,
    name: listed.observance.name,
    place: when.month.zero_pad(2) + when.day.zero_pad(2),
    lunar: wording.month_and_day(when.month, when.day),
    next: listed.next?.date,
  }
}

view ObservancesScreen() at "/observances" in Shell {
  live listed = await Server.observances.list()
  live is_staff = await Server.account.is_staff()
  live followed = await Server.following.mine()
  live columns = [
    data_table.column("name", translate("Observance"), width: 340),
    data_table.column("place", translate("Lunar date"), searchable: false),
    data_table.column("next", translate("Next date"), searchable: false),
    data_table.column(
      "follow",
      translate("Follow"),
      hidden: @followed is none,
      width: 90,
      has_data: false,
    ),
  ]
  live table = data_table.table(@listed.map(row_for), row => row.id, @columns, is_paged: false)

  <Heading
    title={translate("Observances")}
    about={translate("The festivals and rites that the temple keeps each year.")}
  >
    if @is_staff {
      <a class="button primary" href="/observances/new">
        <Icon name={icons.plus}/>{translate("Post an observance")}
      </a>
    }
  </Heading>
  if @followed is none {
    <p><a href="/household">{translate("Start or join a household to follow these.")}</a></p>
  }
  if not @listed.is_empty() { <div class="row"><data_table.Search table={@table}/></div> }
  <data_table.Table
    table={@table}
    label={translate("Observances")}
    empty={translate("The temple hasn't posted any observances yet.")}
  >
    view cell(row, field) {
      match field {
        "name" => <a class="title-link" href="/observances/{row.id}">{row.name}</a>
        "place" => "{row.lunar}"
        "follow" => <FollowSwitch id={row.id} name={row.name} followed={@followed else []}/>
        else => "{row.next.map(date => locale.date(date)) else translate("No date in the table yet")}"
      }
    }
  </data_table.Table>
}
