// A first month table and some widely kept festivals, which an admin can load into an empty app.
import calls
import time { Date }
import server/backend { Staff, Tx }
import server/store
import ../share/lunar { DayOfMonth, LeapMonth, LunarYear, MonthNumber, TwelveLengths }
import ./almanac { Almanac }
import ./roles
import ./state { Observance, State }
import ./yearly { Yearly }

const years: List<LunarYear> = [
  year("2025-01-29", [30, 29, 30, 29, 29, 30, 30, 29, 30, 30, 30, 29], LeapMonth {
    number: 6,
    length: 29,
  }),
  year("2026-02-17", [30, 29, 30, 29, 29, 30, 29, 29, 30, 30, 30, 29]),
  year("2027-02-06", [30, 30, 29, 30, 29, 29, 30, 29, 29, 30, 30, 29]),
  year("2028-01-26", [30, 30, 30, 29, 30, 29, 30, 29, 29, 30, 30, 29], LeapMonth {
    number: 5,
    length: 29,
  }),
  year("2029-02-13", [30, 30, 29, 30, 29, 30, 29, 30, 29, 29, 30, 30]),
  year("2030-02-03", [29, 30, 29, 30, 30, 29, 30, 29, 30, 29, 30, 29]),
]

fn year(first_day: Str, lengths: TwelveLengths, leap: LeapMonth? = none) -> LunarYear {
  LunarYear { first_day: Date.parse(first_day) else panic("that's a date"), lengths, leap }
}

table Festival  | month: MonthNumber | day: DayOfMonth | english: Str                   | chinese: Str {
  new_year      | 1                  | 1               | "New Year's First Incense"     | "新春開廟門"
  jade_emperor  | 1                  | 9               | "Birthday of the Jade Emperor" | "玉皇上帝聖誕"
  lanterns      | 1                  | 15              | "Lantern Festival"             | "上元天官聖誕"
  earth_god     | 2                  | 2               | "Birthday of the Earth God"    | "福德正神千秋"
  laozi         | 2                  | 15              | "Birthday of Laozi"            | "太上老君聖誕"
  xuantian      | 3                  | 3               | "Birthday of Xuantian Shangdi" | "玄天上帝聖誕"
  baosheng      | 3                  | 15              | "Birthday of Baosheng Dadi"    | "保生大帝聖誕"
  mazu          | 3                  | 23              | "Birthday of Mazu"             | "天上聖母聖誕"
  dragon_boats  | 5                  | 5               | "Dragon Boat Festival"         | "端午節"
  guan_gong     | 6                  | 24              | "Birthday of Guan Gong"        | "關聖帝君聖誕"
  qixi          | 7                  | 7               | "Qixi and Coming of Age"       | "七夕做十六歲"
  zhongyuan     | 7                  | 15              | "Zhongyuan Offerings"          | "中元普渡"
  ghost_gate    | 7                  | 30              | "Closing of the Ghost Gate"    | "關鬼門"
  mid_autumn    | 8                  | 15              | "Mid-Autumn Festival"          | "中秋節"
  double_ninth  | 9                  | 9               | "Double Ninth Festival"        | "重陽節"
  xiayuan       | 10                 | 15              | "Xiayuan Thanksgiving"         | "下元謝平安"
  sending_off   | 12                 | 24              | "Sending Off the Gods"         | "送神"
  new_years_eve | 12                 | 30              | "New Year's Eve"               | "除夕"
}

fn is_empty(db: State) -> Bool {
  db.almanac.all_years().is_empty() and db.observances.size() == 0
}

export mutation load(staff: Staff, edit db: State, edit tx: Tx, in_chinese: Bool) {
  roles.check_at_least(staff.role, :admin)
  if not is_empty(db) {
    fail calls.invalid(
      "The samples can only be loaded while there are no years and no observances."
    )
  }

  enter_years(edit db.almanac)
  post_festivals(edit db.observances, edit tx, in_chinese)
}

fn enter_years(edit almanac: Almanac) {
  claim almanac.has_no_new_flaw(old almanac)

  for sample in years {
    invariant almanac.has_no_new_flaw(old almanac)

    almanac.put(sample) catch _ { panic("the sample years are real, and meet") }
  }
}

fn post_festivals(edit observances: store.Table<Text, Observance>, edit tx: Tx, in_chinese: Bool) {
  for festival in Festival.all {
    when = Yearly {
      month: festival.month,
      day: festival.day,
      if_missing: :day_before,
      if_doubled: :ordinary,
    }

    name = if in_chinese { festival.chinese } else { festival.english }
    observances.insert(tx.new_id(), Observance { name, about: "", when })
  }
}
