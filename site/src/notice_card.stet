// A notice, as it's pinned up.
import locale
import messages { translate }
import ../../src/notices { Posted }

table Say           | text: Literal? {
  until(date: Text) | `Until {date}`
  ended(date: Text) | `Ended on {date}`
}

Say is translated

// Its children are the staff's buttons.
pub view NoticeCard(posted: Posted, children: view() = view() {}) {
  live last_day = locale.date(posted.notice.last_day)

  <article class="card stack pinned" class.ended={not posted.is_showing}>
    <h3>{posted.notice.title}</h3>
    if not posted.notice.body.is_blank() { <p class="written">{posted.notice.body}</p> }
    <div class="row">
      <small>
        {posted.observance else translate("For everyone")} " · "
        {say(if posted.is_showing { :until(@last_day) } else { :ended(@last_day) })}
      </small>
      children()
    </div>
  </article>
}
