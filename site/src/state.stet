// What the page knows, and the only ways in which it can be changed. Whether a decision is run,
// held or undone is up to rules/session/changes.stet.
import router
import widgets/toasts
import ./map/atlas
import ./rules/choices { Choices }
import ./rules/conditions { Seed }
import ./rules/layout { StreetId }
import ./rules/link
import ./rules/requests { Request, requests_after }
import ./rules/run { Budget, Run }
import ./rules/session { Session }
import ./words

const first_seed = 7

// The maps show either the streets themselves, or what the town has on file about them.
pub type Lens = actual | inspected

pub var session =
  Session(linked_run() else Run(first_seed, atlas.starting_town), atlas.usual_budget)

pub var is_playing = false
pub var is_fast = false
pub var lens = Lens.actual
pub var open_street: StreetId? = none

pub live requests: List<Request> = if @session.is_at_end() {
  []
} else {
  requests_after(@session.run, @session.shown)
}

pub fn look_through(lens: Lens) { @lens = lens }

pub fn pause() { @is_playing = false }

// Playing from the end shows the same years again.
pub fn toggle_playing() {
  if @session.is_at_end() { move_offering_undo(0) }
  @is_playing = not @is_playing
}

pub fn toggle_speed() { @is_fast = not @is_fast }

pub fn pause_and_move(years: Int) {
  pause()
  move_offering_undo(years)
}

pub fn adopt(is_second_press: Bool) {
  if not @session.can_adopt(is_second_press) { return }
  @session.confirm()
  pause_and_move(@session.shown + 1)
}

pub fn set_budget(budget: Budget) {
  pause()
  @session.set_budget(budget)
}

pub fn set_choices(choices: Choices) {
  pause()
  @session.set_choices(choices)
}

pub fn set_granted(street: StreetId, is_granted: Bool) {
  pause()
  @session.set_granted(street, is_granted)
}

pub fn discard_changes() { @session.discard_changes() }

pub fn show_street(street: StreetId) {
  pause()
  @open_street = street
}

pub fn close_street() { @open_street = none }

task play {
  run while @is_playing

  move_offering_undo(@session.shown + 1)
  while @session.can_step() {
    await sleep(if @is_fast { 400ms } else { 1400ms })
    move_offering_undo(@session.shown + 1)
  }

  pause()
}

// Every move through the years comes here, so that none replaces played years without a notice.
fn move_offering_undo(years: Int) {
  claim if (old @session).way_back_from(years) is some(before) { offer_undo(kept: before) called }

  way_back = @session.way_back_from(years)
  @session.go_to(years)
  if way_back is some(kept) {
    offer_undo(kept, words.replaced(kept.shown + 1, kept.run.years.size))
  }
}

pub fn start_over(seed: Seed, notice: Text) {
  offer_undo(switch_to(Session(Run(seed, atlas.starting_town), atlas.usual_budget)), notice)
}

// The old run can be had back for as long as the toast shows. An Undo replaces a run too, so it
// gets a toast of its own.
action offer_undo(kept: Session, notice: Text) {
  overlap if running

  var replaced = kept
  var news = notice
  while await toasts.show_with_button(news, "Undo") {
    replaced = switch_to(replaced)
    news = "Went back to the run before."
  }
}

// Returns the session that it replaced.
fn switch_to(take next: Session) -> Session {
  pause()
  replace(edit @session, next)
}

fn linked_run() -> Run? { link.read_run(try router.query("run"), atlas.starting_town) }

pub live written_run = link.write(@session.run)

// The address always has the run, so that a reload keeps it and a link shares it.
task keep_address {
  restart on @written_run

  if router.query("run") is some(text) and text != @written_run and linked_run() is none {
    toasts.show("That link couldn't be read, so this is a new run.", kind: :warning, duration: 0s)
  }

  router.replace("?run={@written_run}")
}
