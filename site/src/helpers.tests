import json
import test_tabs { BrowserTab, open_tab, wait }
import ./room/plan { Plan }
import ./room/script { Decision, Script, Setup }

pub const not_recorded = "That wasn't recorded, since another tab had changed the evening."

// Runs the evening's clock, and leaves it paused.
pub fn run_for(tab: BrowserTab, minutes: Int) {
  tab.click("10×")
  tab.click(if tab.is_visible("Start") { "Start" } else { "Resume" })
  wait(100ms * minutes + 50ms)
  if tab.is_visible("Pause") { tab.click("Pause") }
}

// Left alone, the first evening counts L1 at minute 42, and then R1 at 58, L2 at 67, U1 at 81, R2
// at 92, L3 at 107, U2 at 115, R3 at 128, L4 at 137 and U3 at 149.
pub fn opened_at(minute: Int) -> BrowserTab {
  tab = open_tab("/")
  tab.store(:local, "rehearsal", "\{\"minute\": {minute}}")
  tab
}

pub fn opened_with(script: Script) -> BrowserTab {
  tab = open_tab("/")
  tab.store(:local, "rehearsal", json.encode(script))
  tab
}

pub fn saved_in(tab: BrowserTab) -> Script {
  json.decode<Script>(tab.stored(:local, "rehearsal") else panic("nothing is saved"))
}

pub fn own_at(election: Plan, minute: Int) -> Script {
  Script { setup: Setup { scenario: :own, own: election }, minute }
}

pub fn with_withdrawal(script: Script, minute: Int, race: Size, place: Size) -> Script {
  Script {
    ..script,
    decisions: script.decisions + [Decision { minute, order: :withdraw(race, place) }],
  }
}

pub fn rule_on(tab: BrowserTab, envelopes: [Int], button: Str) {
  for number in envelopes {
    tab.click("Envelope {number}, undecided")
    tab.click(button)
  }
}
