// A batch as it sits in the room.
import ../rehearsal
import ./batch_record { open_record }
import ./wording { ballots, custody }

pub view BatchCard(at: Size) {
  live box = rehearsal.room.boxes[at]
  live batch = rehearsal.room.ledger.batches[at]

  <button
    class="plain batch"
    id="batch-{at}"
    class.halted={@batch.is_halted()}
    on.click={open_record(at)}
  >
    <BatchTag at={at}/>
    <span class="place">{@box.place}</span>
    <b class="ballots" data-tip={ballots(@batch.due())}>"{@batch.due()}"</b>
    <small class="custody">{custody(rehearsal.room, at)}</small>
    if rehearsal.room.holder_of(at)?.job is some(job) {
      <i
        class="progress"
        style.width="{(rehearsal.room.minute - job.began) * 100 / (job.ends - job.began)}%"
      ></i>
    }
  </button>
}

pub view BatchTag(at: Size) {
  <span class="tag district-{rehearsal.room.ledger.batches[at].district}">
    {rehearsal.room.boxes[at].code}
  </span>
}
