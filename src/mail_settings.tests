import server/scenarios { checkpoint, start, wait }
import ./main { play }

test "a start logs what's wrong with the mail settings, just once" with scenarios {
  (setting, count) = each(("MAIL_FROM=", 1), ("SITE_URL=", 1), ("MAIL_FROM=app@example.com", 0))
  play(() => {
    since = checkpoint()
    start([setting])
    wait(1m)
    logged = since.log_lines().filter(line => line.contains("since mail can't be sent"))
    expect logged.size == count and logged.all(line => line.contains(setting.cut('=').0))
  })
}
