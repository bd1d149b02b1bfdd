// The part of a form that sets a yearly day, and shows where that would fall.
import editing { Draft }
import messages { translate }
import ../../src/yearly { IfDoubled, IfMissing, Yearly }
import ./converter { DayOptions, MonthOptions }
import ./schedule { Schedule }
import ./wording

// A new day starts with the choices that most families make.
pub fn set_usual_choices(edit when: Draft<Yearly>) {
  when.if_missing.set(:day_before)
  when.if_doubled.set(:ordinary)
}

// `children` go between the date and the choices for it.
pub view YearlyFields(edit when: Draft<Yearly>, children: view() = view() {}, on.month_change) {
  <div class="columns pair">
    <div>
      <label>
        {translate("Lunar month")}
        <select value={edit @when.month} on.change={on.month_change()} required>
          <MonthOptions/>
        </select>
      </label>
    </div>
    <div>
      <label>
        {translate("Lunar day")}
        <select value={edit @when.day} required>
          <DayOptions/>
        </select>
      </label>
    </div>
  </div>
  children()
  if @when.day.value() == 30 {
    <fieldset>
      <legend>{translate("If the month has no 30th")}</legend>
      for choice in IfMissing.all {
        <label>
          <input type="radio" value={choice.name} checked={edit @when.if_missing}/> {
            wording.if_missing(choice)
          }
        </label>
      }
    </fieldset>
  }
  <fieldset>
    <legend>{translate("If the month is repeated")}</legend>
    for choice in IfDoubled.all {
      <label>
        <input type="radio" value={choice.name} checked={edit @when.if_doubled}/> {
          wording.if_doubled(choice)
        }
      </label>
    }
  </fieldset>
}

pub view Preview(when: Yearly?) {
  <aside class="stack">
    <h2>{translate("When it would fall")}</h2>
    if when is some(chosen) {
      <Schedule when={chosen}/>
    } else {
      <p class="empty">{translate("Choose a month and a day to see its dates.")}</p>
    }
  </aside>
}
