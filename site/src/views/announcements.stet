// Calls out each halt, winner and tie, since any of them may happen out of sight.
import widgets/toasts
import ../count/election { Office }
import ../rehearsal
import ./batch_record
import ./events { describe }
import ./setup
import ./withdrawals
import ./wording { batch_name }

// `place` is the id of the part of the page that it's about.
data News { text: Text, kind: toasts.Kind, place: Text }

// Toasts are drawn above any dialog, so the news waits until there's none.
live is_dialog_open = setup.is_open or batch_record.opened is not none or withdrawals.is_asking

live calls = rehearsal.room.entries.filter(it => it.event is :called(_, _)).map(it => it.event)

// This one doesn't wait for a dialog, which makes room for it in style.css. Stopping the task
// withdraws it.
task tell_of_dropped_press {
  run while rehearsal.dropped_presses > 0
  restart on rehearsal.dropped_presses

  notice = "That wasn't recorded, since another tab had changed the evening."
  _ = await toasts.show_with_button(notice, "OK", kind: :error, duration: 0s)
}

pub view Announcements() {
  for office in rehearsal.election.offices() key office.number {
    // Each call fills a seat, ties for those that are left, or follows a withdrawal from that tie.
    // So there are no more calls than candidates.
    for nth in 0..office.candidate_count { <Announcer news={news_of_call(office, nth)}/> }
  }
  for at in rehearsal.room.batch_ids() { <Announcer news={news_of_batch(at)}/> }
  <toasts.ToastList/>
}

// Announces news when it comes, and withdraws it as soon as it's no longer true. Only a toast with
// a button can be withdrawn, by stopping the task that waits for it.
view Announcer(news: News?) {
  var heard = news

  task announce {
    run while not @is_dialog_open
    restart on news

    if news == @heard { return }
    @heard = none
    News { text, kind, place } = news else return
    is_pressed = await toasts.show_with_button(text, "Show", kind: kind, duration: 5s)
    @heard = news
    if is_pressed { Window.scroll_into_view(place) }
  }
}

fn news_of_call(office: Office, nth: Size) -> News? {
  in_race = @calls.filter(it => it is :called(contest, _) and contest.office == office)
  event = try in_race.get(nth)
  is_tie = event is :called(contest, _) and contest.standing is :tied

  // A tie is called again only when a withdrawal has narrowed or ended it.
  if is_tie and nth + 1 < in_race.size { return none }
  News {
    text: describe(rehearsal.room, event),
    kind: if is_tie { :warning } else { :success },
    place: "race-{office.number}",
  }
}

fn news_of_batch(at: Size) -> News? {
  if not rehearsal.room.halted().has(at) { return none }
  text = "{batch_name(rehearsal.room, at)} didn't reconcile. It's on your desk."
  News { text, kind: :warning, place: "halt-{at}" }
}
