// Calls out each halt and each settled seat, since either may happen out of sight.
import widgets/toasts
import ../count/election { Office }
import ../rehearsal
import ./batch_record
import ./events { describe }
import ./setup
import ./wording { batch_name }

// `place` is the id of the part of the page that it's about.
data News { text: Text, kind: toasts.Kind, place: Text }

// Toasts are drawn above any dialog, so the news waits until there's none.
live is_dialog_open = setup.is_open or batch_record.opened is not none

pub view Announcements() {
  for office in rehearsal.election.offices() key office.number {
    <Announcer news={news_of_race(office)}/>
  }
  for at in rehearsal.room.batch_ids() { <Announcer news={news_of_batch(at)}/> }
  <toasts.ToastList/>
}

// Announces news when it comes, and withdraws it as soon as it's no longer true. Only a toast with
// a button can be withdrawn, by stopping the task that waits for it.
view Announcer(news: News?) {
  var heard = news

  task announce {
    run while not @is_dialog_open
    restart on news

    if news == @heard { return }
    @heard = none
    News { text, kind, place } = news else return
    is_pressed = await toasts.show_with_button(text, "Show", kind: kind, duration: 5s)
    @heard = news
    if is_pressed { Window.scroll_into_view(place) }
  }
}

fn news_of_race(office: Office) -> News? {
  for entry in rehearsal.room.entries {
    if entry.event is :called(contest, _) and contest.office == office {
      return News {
        text: describe(rehearsal.room, entry.event),
        kind: if contest.standing is :tied { :warning } else { :success },
        place: "race-{office.number}",
      }
    }
  }

  none
}

fn news_of_batch(at: Size) -> News? {
  if not rehearsal.room.halted().has(at) { return none }
  text = "{batch_name(rehearsal.room, at)} didn't reconcile. It's on your desk."
  News { text, kind: :warning, place: "halt-{at}" }
}
