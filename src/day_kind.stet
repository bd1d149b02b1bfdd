// The kinds of day that a list or a mail can have.
import ./state { Occasion }

// `:remembrance` is the yearly day. A day that `is_own` is a household's own, and so is private.
pub table DayKind | is_own: Bool {
  observance      | false
  remembrance     | true
  hundredth_day   | true
}

// A DayKind, along with what an entry shows for it.
pub type DetailedKind =
  | observance(is_followed: Bool)
  | remembrance(occasion: Occasion, years_on: Int?)
  | hundredth_day

pub fn DetailedKind.plain(self) -> DayKind {
  claim every kind: DayKind { (result == kind) == @is_a(kind) }

  match self {
    :observance(_) => :observance
    :remembrance(_, _) => :remembrance
    :hundredth_day => :hundredth_day
  }
}

pub spec fn DetailedKind.is_a(self, kind: DayKind) -> Bool {
  match kind {
    :observance => self is :observance(_)
    :remembrance => self is :remembrance(_, _)
    :hundredth_day => self is :hundredth_day
  }
}
