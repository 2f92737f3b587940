// Reads a saved script, even one from before any ballots were held back. The tables kept other
// times then, and a district had no tray until one of its envelopes was accepted.
import json { Json }
import ./evening { Evening, Order }
import ./script { Decision, Script, run_until }

// An old script has no edition.
data Stamp { edition: Int? = none }
Stamp is Json

pub fn read_save(text: Str) -> Script? {
  saved = try json.try_decode<Script>(text)
  stamp = try json.try_decode<Stamp>(text)
  if stamp.edition is none { carried_over(saved) } else { saved }
}

// Gives each order again, to the batch that it meant, as near to its time as the room allows.
fn carried_over(saved: Script) -> Script {
  var room = saved.setup.opening()
  var decisions = List<Decision>()

  // Where each batch is now, by the place that it had.
  var places = room.batch_ids()
  for decision in saved.decisions {
    order = renumbered(decision.order, places) else continue
    minute = nearest_minute(room, order, decision.minute) else continue
    run_until(edit room, minute)
    if order is :rule(at, :accept) {
      tray = room.tray_for_envelope(at)
      if not places.has(tray) { places.push(tray) }
    }

    decisions.push(Decision { minute, order })
    room.obey(order)
  }

  run_until(edit room, saved.minute)
  Script { ..saved, decisions, minute: room.minute }
}

fn renumbered(order: Order, places: [Size]) -> Order? {
  match order {
    :rush(at, is_rushed) => Order.rush(try places.get(at), is_rushed)
    :inject(at, miscount) => Order.inject(try places.get(at), miscount)
    :recount(at) => Order.recount(try places.get(at))
    :search(at) => Order.search(try places.get(at))
    :assign(_, _) | :rule(_, _) | :withdraw(_, _) => order
  }
}

// The last minute up to this one at which the room will allow the order, or else the first after.
fn nearest_minute(room: Evening, order: Order, minute: Int) -> Int? {
  var ahead = copy room
  var found: Int? = none
  loop {
    if ahead.allows(order) { found = ahead.minute }
    if ahead.is_idle() or (found is not none and ahead.minute >= minute) { return found }
    ahead.tick()
  }
}
