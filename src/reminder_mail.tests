// These tests play the relay, a line at a time.
import server/scenarios { Checkpoint, checkpoint, close, listen_at, start, wait, write_bytes }
import ../share/reminder_choices { Choices }
import ./account { signed_in }
import ./households { remove }
import ./invitations { relative_of }
import ./main { play }
import ./reminder_scenes { the_lins, times_of }
import ./reminders { named_week, set_choices }
import ./scenes { wait_until }

// Has the server send its mail to this many connections, named from "0", and waits until 07:00.
fn be_the_relay(connections: Int) {
  start(["SMTP=127.0.0.1:9025"])
  wait_until("2027-01-10T06:59")
  for number in 0..connections { listen_at("{number}", 9025) }
  wait(1m)
}

// Returns what the server says next.
fn answer(connection: Str, line: Str) -> Text { write_bytes(connection, "{line}\r\n", 2s).body }

// Greets the server, and returns the line in which it names the recipient.
fn recipient_on(connection: Str) -> Text {
  expect answer(connection, "220 relay").starts_with("EHLO")
  expect answer(connection, "250 relay").starts_with("MAIL FROM")
  answer(connection, "250 ok")
}

// Returns all that the server then sends of the mail.
fn take_recipient(connection: Str) -> Text {
  expect answer(connection, "250 ok").starts_with("DATA")
  answer(connection, "354 go on")
}

fn use_the_fake_relay() -> Checkpoint {
  start(["SMTP={scenarios.mail_relay_address("smtp")}"])
  checkpoint()
}

test "a refusal holds up nobody else, isn't logged, and leaves its member untold" with scenarios {
  (refuses_address, refusal, retried_at) = each(
    (true, "550 5.1.1 No such user: ann@example.com", "01-11"),
    (true, "452 4.2.2 Mailbox full: ann@example.com", "01-10"),
    (false, "554 5.6.0 Bad line: Grandmother Lin", "01-11"),
    (false, "451 4.3.0 Try later: Grandmother Lin", "01-10"),
  )
  play(() => {
    (_, beginning) = the_lins()
    set_choices(signed_in("bo"), named_week)
    be_the_relay(2)
    (anns, bos) = if recipient_on("0").contains("ann@") { ("0", "1") } else { ("1", "0") }
    _ = recipient_on("1")
    if not refuses_address { _ = take_recipient(anns) }
    _ = answer(anns, refusal)
    expect take_recipient(bos).ends_with("\r\n.\r\n")
    _ = answer(bos, "250 taken")

    for connection in ["0", "1"] { close(connection) }
    since = use_the_fake_relay()
    wait_until("2027-01-13T00:00")
    expect times_of("ann", since) is [at] and at.starts_with(retried_at)
    expect times_of("bo", since).is_empty()
    expect not ["Grandmother", "January", "ann@"].any(text => beginning.was_logged(text))
  })
}

test "ten addresses on which the relay hangs hold up nobody else" with scenarios {
  play(() => {
    _ = the_lins()
    for number in 0..10 {
      set_choices(relative_of(signed_in("bo"), "kin{number}"), named_week)
    }

    be_the_relay(11)
    for number in 0..11 { expect recipient_on("{number}").starts_with("RCPT TO") }
    expect take_recipient("10").ends_with("\r\n.\r\n")
  })
}

test "a member who is removed while the relay is being spoken to isn't sent the mail"
    with scenarios {
  play(() => {
    _ = the_lins()
    set_choices(signed_in("ann"), Choices { ..named_week, is_on: false })
    set_choices(signed_in("bo"), named_week)
    be_the_relay(1)
    expect recipient_on("0").contains("bo@")
    remove(signed_in("ann"), "bo")
    expect not take_recipient("0").contains("\r\n.\r\n")

    close("0")
    since = use_the_fake_relay()
    wait_until("2027-01-12T00:00")
    expect times_of("bo", since).is_empty()
  })
}
