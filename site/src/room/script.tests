import ./crew { Station }
import ./helpers { any_election }

type Pause = u8 where it <= 60
data Turn { pause: Pause, order: Order }
type Turns = List<Turn> where it.size <= 12

test "a script replays to the evening as it was played, and rewinds to each moment before" (
  drawn: Setup,
  turns: Turns,
) {
  setup = Setup { ..drawn, own: any_election(drawn.seed) }
  var room = setup.opening()
  var script = Script { setup }, moments = List<Evening>()
  for turn in turns {
    if room.allows(turn.order) {
      moments.push(room)
      script.decisions.push(Decision { minute: room.minute, order: turn.order })
      room.obey(turn.order)
    }

    for _ in 0..turn.pause { room.tick() }
  }

  script.minute = room.minute
  var loaded = json.decode<Script>(json.encode(script))
  expect loaded.replay() == room
  for moment in reverse moments {
    loaded.rewind()
    expect loaded.replay() == moment
  }
}

type Minute = u8 where it <= 90
type Pick = u8 where it < 4

// With so few to pick from, one script often begins with another's decisions.
fn picked(seed: Bool, decisions: [(Pick, Minute)], minute: Minute) -> Script {
  orders: List<Order> = [
    :assign(:alder, none),
    :assign(:alder, Station.check_in),
    :inject(0, :stray),
    :rule(0, :accept),
  ]
  Script {
    setup: Setup { seed: Int(seed) },
    decisions: decisions.map(((pick, at)) => Decision { minute: at, order: orders[pick] }),
    minute,
  }
}

test "going on from any bookmark gives what a whole replay does" (
  shared: List<(Pick, Minute)>,
  endings: (List<(Pick, Minute)>, List<(Pick, Minute)>),
  minutes: (Minute, Minute),
) {
  later = picked(false, shared + endings.1, minutes.1)
  for (seed, decisions) in [(false, shared), (true, shared), (false, shared + endings.0)] {
    script = picked(seed, decisions, minutes.0)
    expect later.replay_from(Bookmark { script, room: script.replay() }) == later.replay()
  }
}
