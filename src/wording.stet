// How values are written in the lines that a client gets.
import ./names { Name }
import ./plan { Duty, Plan }

pub fn plan(shown: Plan) -> Text {
  "{duty(shown.duty)} riders={list(shown.riders)} audience={list(shown.audience().keys())}"
}

pub fn duty(shown: Duty) -> Text {
  match shown {
    :driving(name) => "driver={name}"
    :away(name) => "no-driver=away:{name}"
    :holiday => "no-driver=holiday"
    :no_turn => "no-driver=no-turn"
  }
}

fn list(names: [Name]) -> Text {
  if names.is_empty() { "-" } else { names.sorted().join(",") }
}
