// Names that take a week each, in order, and then start again. A weekday's drivers do that, and so
// do the households of a child who has several.
import time { Date }
import ./calendar
import ./names { Name }

pub type RotaNames = List<Name> where 1 <= it.size <= 12

// The week that `anchor` is in belongs to the first name.
pub data Rota { names: RotaNames, anchor: Date }

pub fn Rota.name_on(self, date: Date) -> Name {
  weeks = calendar.week_number(date) - calendar.week_number(@anchor)
  @names[weeks.floor_mod(@names.size)]
}
