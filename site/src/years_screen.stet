// The month table.
import locale
import ../../src/years
import ./layout { Layout }

view YearsScreen() at "/" in Layout {
  live entered = await Server.years.list()

  <h1>"Month table"</h1>
  <ul class="list">
    for year in @entered key year.number() {
      <li>"{year.number()}: {locale.date(year.first_day)} – {locale.date(year.last_day())}"</li>
    }
  </ul>
  <button on.click={Server.sign_out("/")}>"Sign out"</button>
}
