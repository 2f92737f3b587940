// An election board's practice count. count/ has the rules, room/ simulates the evening, and views/
// draws it.
import widgets/dialog
import widgets/tooltips
import ./rehearsal
import ./views/announcements { Announcements }
import ./views/batch_record { BatchRecordDialog }
import ./views/desk { Desk }
import ./views/floor { Floor }
import ./views/outstanding { Outstanding }
import ./views/records { Records }
import ./views/seats { Seats }
import ./views/setup { SetupDialog }
import ./views/top_bar { TopBar }

// A new count can't be undone, so it never replaces the clerk's work unless they've agreed.
claim before rehearsal.begin(_, _, _) {
  dialog.confirm returned true or rehearsal.is_untouched returned true
}

// Nor is a withdrawal recorded unless they've confirmed it.
claim before rehearsal.give(order) {
  if order is :withdraw(_, _) { dialog.confirm returned true }
}

view Page() {
  <div>
    <TopBar/>
    <main>
      <Desk/>
      <div class="count">
        <Outstanding/>
        <Seats/>
        <Floor/>
        <Records/>
      </div>
    </main>
    <BatchRecordDialog/>
    <SetupDialog/>
    <dialog.ConfirmDialog/>
    <Announcements/>
    <tooltips.Tooltips/>
  </div>
}
