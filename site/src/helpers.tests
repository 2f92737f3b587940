import json
import test_tabs { BrowserTab, open_tab, wait }
import ./room/helpers as elections { own }
import ./room/plan { Plan }
import ./room/script { Decision, Script }

pub const not_recorded = "That wasn't recorded, since another tab had changed the evening."

// Runs the evening's clock, and leaves it paused.
pub fn run_for(tab: BrowserTab, minutes: Int) {
  tab.click("10×")
  tab.click(if tab.is_visible("Start") { "Start" } else { "Resume" })
  wait(100ms * minutes + 50ms)
  if tab.is_visible("Pause") { tab.click("Pause") }
}

const save_key = "rehearsal"

// Saves it as another tab would. A tab that slept is one that hasn't heard.
pub fn store_text(tab: BrowserTab, text: Str, is_heard: Bool = true) {
  tab.store(:local, save_key, text, is_heard: is_heard)
}

pub fn store_script(tab: BrowserTab, script: Script, is_heard: Bool = true) {
  store_text(tab, json.encode(script), is_heard: is_heard)
}

pub fn stored_text(tab: BrowserTab) -> Text? { tab.stored(:local, save_key) }

// Left alone, the first evening counts L1 at minute 42, and then R1 at 58, L2 at 67, U1 at 81, R2
// at 92, L3 at 107, U2 at 115, R3 at 128, L4 at 137 and U3 at 149.
pub fn opened_at(minute: Int) -> BrowserTab { opened_with(Script { minute }) }

pub fn opened_with(script: Script) -> BrowserTab {
  tab = open_tab("/")
  store_script(tab, script)
  tab
}

pub fn saved_in(tab: BrowserTab) -> Script {
  json.decode<Script>(stored_text(tab) else panic("nothing is saved"))
}

pub fn own_at(election: Plan, minute: Int) -> Script { Script { setup: own(election, 1), minute } }

pub fn with_withdrawal(script: Script, minute: Int, race: Size, place: Size) -> Script {
  Script {
    ..script,
    decisions: script.decisions + [Decision { minute, order: :withdraw(race, place) }],
  }
}

pub fn rule_on(tab: BrowserTab, envelopes: [Int], button: Str) {
  for number in envelopes {
    tab.click("Envelope {number}, undecided")
    tab.click(button)
  }
}

// Decides all of the first evening's envelopes as the opening rules call for.
pub fn rule_by_the_book(tab: BrowserTab) {
  rule_on(tab, [1, 3, 5, 7, 9], "Accept")
  rule_on(tab, [2, 4, 6, 8, 10], "Reject")
}

pub const picker = "Candidate who has withdrawn"

pub fn ask_about(tab: BrowserTab, name: Str) {
  tab.type(picker, name)
  tab.click("Record")
}

pub fn withdraw(tab: BrowserTab, name: Str) {
  ask_about(tab, name)
  tab.click("Confirm the withdrawal")
}

pub fn report_of(tab: BrowserTab) -> List<Text> {
  tab.click("Download the report")
  tab.downloads()[0].text().lines().map(line => copy line)
}
