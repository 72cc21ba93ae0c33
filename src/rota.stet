// Names that take a week each, in order, and then start again. A weekday's drivers do that, and so
// do the households of a child who has several.
import time { Date }
import ./calendar
import ./names { Name }

pub type RotaNames = List<Name> where 1 <= it.size <= 12

// The week that `anchor` is in belongs to the first name.
pub data Rota { names: RotaNames, anchor: Date }

pub fn Rota.name_on(self, date: Date) -> Name {
  weeks = calendar.week_number(date) - calendar.week_number(@anchor)
  @names[weeks.floor_mod(@names.size)]
}

// A week later it's the next name's turn, whatever the year.
pub proof fn weeks_alternate(rota: Rota, date: Date, week_later: Date) {
  require week_later.day_number() == date.day_number() + 7

  spec index =
    (calendar.week_number(date) - calendar.week_number(rota.anchor)).floor_mod(rota.names.size)
  claim rota.name_on(rota.anchor) == rota.names[0]
  claim rota.name_on(date) == rota.names[index]
  claim rota.name_on(week_later) == rota.names[(index + 1) % rota.names.size]
}
