// Starts on data that older builds saved.
import server/scenarios
import ./steps { inbox, people, restart_without, send, sign_in, with_server_on }

with scenarios

// The store's log as the build at f8579a4 left it, after `helpers.oak`, Pat's `AWAY 2027-03-04` and
// Olga's `TURN oak 2027-03-04 pat`.
const first_build_log: [u8] = embed "older_data/first_build.log"

// The same, after the build at 3ec4ca6 had run on it, and Ann had sent `POST mia 2027-03-04 Cello`.
const noted_log: [u8] = embed "older_data/first_build_then_note.log"

test "a start on the first build's data tells the households that their driver is away, once" {
  is_noted = each(false, true)
  with_server_on([("data/state.1", if is_noted { noted_log } else { first_build_log })], () => {
    var expected: List<Text> = ["oak 2027-03-04 CHANGED no-driver=away:pat"]
    if is_noted { expected.insert(0, "oak 2027-03-04 NOTE 1 mia ann Cello") }

    for person in people { sign_in(person) }
    expect inbox("bob") == expected
    expect inbox("ann", "CHANGED") == expected.last_items(1)

    mail = people.map(person => send(person, "LISTEN 0"))
    restart_without([])
    expect people.map(person => send(person, "LISTEN 0")) == mail
  })
}
