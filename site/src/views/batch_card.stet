// A batch as it sits in the room.
import ../rehearsal
import ./wording { custody }

pub view BatchCard(at: Size) {
  live box = rehearsal.room.boxes[at]
  live batch = rehearsal.room.ledger.batches[at]

  <div class="batch" id="batch-{at}" class.halted={@batch.is_halted()}>
    <BatchTag at={at}/>
    <span class="place">{@box.place}</span>
    <b class="ballots" data-tip={@batch.due().with_noun("ballot", "ballots")}>"{@batch.due()}"</b>
    <small class="custody">{custody(rehearsal.room, at)}</small>
    if rehearsal.room.holder_of(at)?.job is some(job) {
      <i
        class="progress"
        style.width="{(rehearsal.room.minute - job.began) * 100 / (job.ends - job.began)}%"
      ></i>
    }
  </div>
}

pub view BatchTag(at: Size) {
  <span class="tag district-{rehearsal.room.ledger.batches[at].district.name}">
    {rehearsal.room.boxes[at].code}
  </span>
}
