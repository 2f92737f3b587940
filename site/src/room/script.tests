import ./helpers { any_election }

type Pause = u8 where it <= 60
data Turn { pause: Pause, order: Order }
type Turns = List<Turn> where it.size <= 12

test "a script replays to the evening as it was played, and rewinds to each moment before" (
  drawn: Setup,
  turns: Turns,
) {
  setup = Setup { ..drawn, own: any_election(drawn.seed) }
  var room = setup.opening()
  var script = Script { setup }, moments = List<Evening>()
  for turn in turns {
    if room.allows(turn.order) {
      moments.push(room)
      script.decisions.push(Decision { minute: room.minute, order: turn.order })
      room.obey(turn.order)
    }

    for _ in 0..turn.pause { room.tick() }
  }

  script.minute = room.minute
  var loaded = json.decode<Script>(json.encode(script))
  expect loaded.replay() == room
  for moment in reverse moments {
    loaded.rewind()
    expect loaded.replay() == moment
  }
}
