// How a `Told` is saved. The store's rows spell a day's kind as two flags, which nothing else sees.
import time { Date }
import ./day_kind { DayKind }
import ./due { Mention, Told }

pub data SavedTold { given: List<SavedMention> = [], announced: List<SavedMention> = [] }

pub data SavedMention { is_remembrance: Bool, id: Text, date: Date, is_hundredth: Bool = false }

pub fn SavedTold.of(told: Told) -> SavedTold {
  claim result.told() == told

  SavedTold {
    given: told.given.map(it => SavedMention.of(it)),
    announced: told.announced.map(it => SavedMention.of(it)),
  }
}

pub fn SavedTold.told(self) -> Told {
  Told { given: @given.map(it => it.mention()), announced: @announced.map(it => it.mention()) }
}

fn SavedMention.of(mention: Mention) -> SavedMention {
  Mention { kind, id, date } = mention
  SavedMention { is_remembrance: kind.is_own, id, date, is_hundredth: kind is :hundredth_day }
}

fn SavedMention.mention(self) -> Mention {
  Mention { kind: kind_for(@is_remembrance, @is_hundredth), id: @id, date: @date }
}

table kind_for(is_remembrance: Bool, is_hundredth: Bool) -> DayKind {
  false | _     => :observance
  true  | false => :remembrance
  true  | true  => :hundredth_day
}

// Rows that earlier releases saved have to keep their meaning.
test kind_for {
  false, false => :observance
  true, false  => :remembrance
  true, true   => :hundredth_day
}
