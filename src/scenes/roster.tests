// The organizer's changes, and how they're refused.
import server/scenarios { set_disk_fault }
import ./steps { restart_without, send, sign_in, with_oak, with_server }

with scenarios

test "only the organizer sets up a household, from people who can sign in" {
  with_server(() => {
    sign_in("olga")
    sign_in("ann")
    expect send("ann", "HOUSEHOLD lee ann") == "ERR organizer only the organizer may do that"
    expect send("olga", "HOUSEHOLD lee ann,sam").starts_with("ERR person ")
    expect send("olga", "\r\nHOUSEHOLD lee ann,bob\r") == "OK"
  })
}

test "a change that can't be saved is reported, and works once there's room" {
  with_server(() => {
    sign_in("olga")
    set_disk_fault(:full)
    expect send("olga", "HOUSEHOLD lee ann").starts_with("ERR unsaved ")
    set_disk_fault(:ok)
    expect send("olga", "HOUSEHOLD lee ann") == "OK"
  })
}

test "a name that another family has is refused with advice" {
  with_oak(() => {
    for line in ["CHILD mia oak kim", "HOUSEHOLD lee bob"] {
      expect send("olga", line)
        == "ERR taken that name is kept for another family, so choose another name"
    }
  })
}

test "the name of a child who left with an absence is kept for their family, through a restart" {
  with_oak(() => {
    expect send("ann", "ABSENT mia 2027-03-04") == "OK driver=gran"
    for line in ["HOUSEHOLD fox pat", "LEAVE mia"] { expect send("olga", line) == "OK" }
    expect send("olga", "CHILD mia oak fox").starts_with("ERR taken ")
    restart_without([])
    expect send("olga", "CHILD mia oak fox").starts_with("ERR taken ")

    for line in ["CHILD mia-f oak fox", "CHILD mia oak lee"] { expect send("olga", line) == "OK" }
    expect send("olga", "CAR oak 2027-03-04").ends_with(" riders=leo,mia-f audience=bob,gran,pat")
  })
}
