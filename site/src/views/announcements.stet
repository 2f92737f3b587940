// Calls out each halt and each settled seat, since either may happen out of sight.
import widgets/toasts
import ../rehearsal
import ../room/log { Event }
import ./events { describe }
import ./wording { batch_name }

pub view Announcements() {
  var heard = rehearsal.room.entries.size

  task listen {
    restart on rehearsal.room.entries.size

    for at in @heard..rehearsal.room.entries.size { announce(rehearsal.room.entries[at].event) }
    @heard = rehearsal.room.entries.size
  }

  <toasts.ToastList/>
}

fn announce(news: Event) {
  if news is :called(contest) {
    toasts.show(
      describe(rehearsal.room, news),
      kind: if contest.standing is :tied { :warning } else { :success },
    )
  } else if news is :custody(at, :halted(_, _, _)) {
    toasts.show(
      "{batch_name(rehearsal.room, at)} didn't reconcile. It's on your desk.",
      kind: :warning,
    )
  }
}
