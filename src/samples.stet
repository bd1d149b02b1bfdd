// A first month table and some widely kept festivals, which an admin can load into an empty app.
import calls
import time { Date }
import server/backend { Staff, Tx }
import ../share/lunar { DayOfMonth, LeapMonth, LunarYear, MonthNumber, TwelveLengths }
import ./roles
import ./state { Observance, State }
import ./yearly { Yearly }

const years: List<LunarYear> = [
  year("2025-01-29", [30, 29, 30, 29, 29, 30, 30, 29, 30, 30, 30, 29], LeapMonth {
    number: 6,
    length: 29,
  }),
  year("2026-02-17", [30, 29, 30, 29, 29, 30, 29, 29, 30, 30, 30, 29]),
  year("2027-02-06", [30, 30, 29, 30, 29, 29, 30, 29, 29, 30, 30, 29]),
  year("2028-01-26", [30, 30, 30, 29, 30, 29, 30, 29, 29, 30, 30, 29], LeapMonth {
    number: 5,
    length: 29,
  }),
  year("2029-02-13", [30, 30, 29, 30, 29, 30, 29, 30, 29, 29, 30, 30]),
  year("2030-02-03", [29, 30, 29, 30, 30, 29, 30, 29, 30, 29, 30, 29]),
]

fn year(first_day: Str, lengths: TwelveLengths, leap: LeapMonth? = none) -> LunarYear {
  LunarYear { first_day: Date.parse(first_day) else panic("that's a date"), lengths, leap }
}

table Festival  | month: MonthNumber | day: DayOfMonth | english: Str {
  new_year      | 1                  | 1               | "New Year's First Incense"
  jade_emperor  | 1                  | 9               | "Birthday of the Jade Emperor"
  lanterns      | 1                  | 15              | "Lantern Festival"
  earth_god     | 2                  | 2               | "Birthday of the Earth God"
  laozi         | 2                  | 15              | "Birthday of Laozi"
  xuantian      | 3                  | 3               | "Birthday of Xuantian Shangdi"
  baosheng      | 3                  | 15              | "Birthday of Baosheng Dadi"
  mazu          | 3                  | 23              | "Birthday of Mazu"
  dragon_boats  | 5                  | 5               | "Dragon Boat Festival"
  guan_gong     | 6                  | 24              | "Birthday of Guan Gong"
  qixi          | 7                  | 7               | "Qixi and Coming of Age"
  zhongyuan     | 7                  | 15              | "Zhongyuan Offerings"
  ghost_gate    | 7                  | 30              | "Closing of the Ghost Gate"
  mid_autumn    | 8                  | 15              | "Mid-Autumn Festival"
  double_ninth  | 9                  | 9               | "Double Ninth Festival"
  xiayuan       | 10                 | 15              | "Xiayuan Thanksgiving"
  sending_off   | 12                 | 24              | "Sending Off the Gods"
  new_years_eve | 12                 | 30              | "New Year's Eve"
}

fn is_empty(db: State) -> Bool {
  db.almanac.all_years().is_empty() and db.observances.size() == 0
}

export mutation load(staff: Staff, edit db: State, edit tx: Tx) {
  roles.check_at_least(staff.role, :admin)
  if not is_empty(db) {
    fail calls.invalid(
      "The samples can only be loaded while there are no years and no observances."
    )
  }

  for sample in years {
    db.almanac.put(sample) catch _ { panic("the sample years meet") }
  }

  for festival in Festival.all {
    when = Yearly {
      month: festival.month,
      day: festival.day,
      if_missing: :day_before,
      if_doubled: :ordinary,
    }

    db.observances.insert(tx.new_id(), Observance { name: festival.english, about: "", when })
  }
}
