// Signing in, lines that are refused, listening, and when a connection closes.
import server/scenarios { checkpoint, send_sigterm, wait, write_bytes }
import ./steps { receive, reconnect, send, sign_in, token_of, with_oak, with_server }

with scenarios

test "nothing runs until a client has signed in" {
  with_server(() => {
    for (first_line, code) in [("HOUSEHOLD lee ann", "login"), ("LOGIN olga", "token")] {
      reply = write_bytes(code, "{first_line}\nLOGIN {token_of("olga")}\n", 1s)
      expect reply.bytes().starts_with("ERR {code} ") and reply.bytes().count(c => c == '\n') == 1
      expect reply.is_closed()
    }
  })
}

test "a line that isn't a command, or is too long, closes the connection" {
  with_server(() => {
    sign_in("olga")
    unknown = write_bytes("olga", "HELLO\nHOUSEHOLD lee ann\n", 1s)
    expect unknown.bytes() == "ERR unknown there's no such command\n" and unknown.is_closed()

    sign_in("ann")
    expect send("ann", "x".repeat(3_000)) == "BYE long"
  })
}

test "a note in the wrong encoding is refused, and the connection stays open" {
  with_oak(() => {
    latin_1 = concat(["POST mia 2027-03-04 caf", [0xe9, '\n']])
    expect write_bytes("ann", latin_1, 1s).bytes().starts_with("ERR encoding ")
    expect send("ann", "POST mia 2027-03-04 café") == "OK 1 driver=gran"

    unknown = write_bytes("ann", "GET / HTTP/1.1\n", 1s)
    expect unknown.bytes().starts_with("ERR unknown ") and unknown.is_closed()
  })
}

test "the words of an absence note are refused with advice, and the connection stays open" {
  with_oak(() => {
    expect send("ann", "POST mia 2027-03-04 (is riding after all)")
      == "ERR reserved use ABSENT or PRESENT to say whether a child is riding"
    expect send("ann", "POST mia 2027-03-04 Her cello (won't be riding)") == "OK 1 driver=gran"
  })
}

test "a listener gets the mail that was waiting, and then new mail however long it takes" {
  with_oak(() => {
    expect send("ann", "POST mia 2027-03-04 Cello") == "OK 1 driver=gran"
    expect send("gran", "LISTEN 0") == "OK\nMAIL 1 oak 2027-03-04 NOTE 1 mia ann Cello"
    expect send("pat", "LISTEN 0") == "OK"

    wait(10m)
    expect receive("bob") == "BYE idle"
    reconnect("bob")
    expect send("bob", "POST leo 2027-03-04 Side gate") == "OK 2 driver=gran"
    expect receive("gran") == "MAIL 2 oak 2027-03-04 NOTE 2 leo bob Side gate"
    expect receive("pat") == ""
    expect send("gran", "POST leo 2027-03-04 Fine")
      == "OK 3 driver=gran\nMAIL 3 oak 2027-03-04 NOTE 3 leo gran Fine"
  })
}

test "a shutdown doesn't wait for an idle client" {
  with_server(() => {
    sign_in("ann")
    since = checkpoint()
    send_sigterm()
    expect since.exit_codes() == [0]
    expect checkpoint().at - since.at < 1000
  })
}
