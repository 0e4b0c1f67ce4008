// Runs generated stories on the real server, and on a plain model of README.md's rules. The model
// calls none of the server's code. It counts whole days, and orders events by their step.
import server/scenarios { day, kill, move_clock, start }
import ./scenes { Person, office, with_server }

with scenarios

// Three farmers who share one phone.
table Who   | quiet_days: Int | lapse_days: Int {
  owner     | 90              | 180
  household | 60              | 120
  borrower  | 15              | 30
}

type Few = Int where 1 <= it <= 6

type Step =
  | sign_in(Who)
  | guess(Who, times: Few)
  | link(Who)
  | visit(Who, still_uses: Bool)
  | new_pin(Who)
  | notice(steps_late: Few)
  | wait(half_months: Few)
  | crash

type Story = List<Step> where it.size <= 30

data User {
  person: Person,
  first_step: Int = -100,  // when they began to use the number
  heard_on: Int = 0,
  wrong_pins: Int = 0,
  has_left: Bool = false,
  is_cut_off: Bool = false,
  needs_pin: Bool = false,
}

data Opened { id: Text, step: Int }

data Model { users: List<User>, today: Int = 0, sessions: List<Opened> = [] }

fn Model.holds(self, who: Who) -> Bool {
  user = @users[Int(who)]
  silence = @today - user.heard_on
  not user.has_left
    and not user.is_cut_off
    and silence < who.lapse_days
    and user.wrong_pins < if silence < who.quiet_days { 5 } else { 2 }
}

fn Model.hear_from(edit self, who: Who) {
  @users[Int(who)].heard_on = @today
  @users[Int(who)].wrong_pins = 0
}

fn Model.call(edit self, who: Who, step: Int, knows_pin: Bool) {
  person = @users[Int(who)].person
  reply = scenes.call(if knows_pin { person } else { person.with_pin("0000") })
  if @holds(who) {
    if knows_pin { @hear_from(who) } else { @users[Int(who)].wrong_pins += 1 }
  }

  access = if not @holds(who) { "see_agent" } else if knows_pin { "full" } else { "general_advice" }
  expect reply.text_at("access") == access

  id = reply.text_at("id")
  shown = scenes.gateway().get("/sessions/{id}/farmer")
  for other in Who.all {
    expect shown.contains("the {other}") == (access == "full" and other == who)
  }

  @sessions.push(Opened { id, step })
}

fn Model.link(edit self, who: Who, step: Int) {
  edit user = @users[Int(who)]
  is_allowed = if user.is_cut_off { not user.needs_pin } else { user.has_left }
  expect scenes.link(user.person, who.name).status() == if is_allowed { 201 } else { 409 }
  if not is_allowed { return }
  if user.is_cut_off { user.first_step = step }
  user.is_cut_off = false
  user.has_left = false
  @hear_from(who)
}

fn Model.visit(edit self, who: Who, still_uses: Bool) {
  edit user = @users[Int(who)]
  is_over = user.has_left or user.is_cut_off
  expect scenes.visit(user.person, still_uses).status() == if is_over { 409 } else { 201 }
  if is_over { return }
  if still_uses { @hear_from(who) } else { user.has_left = true }
}

fn Model.notice(edit self, step: Int, at: Str) {
  id = scenes.report_reassigned(at).text_at("id")
  for edit user in @users {
    user.needs_pin = true
    if user.first_step < step { user.is_cut_off = true }
  }

  since = @sessions.filter(session => session.step >= step)
  found = office().get("/notices/{id}/sessions?limit=1000")
  expect found.int_at("items.size") == since.size
  for i, session in since { expect found.text_at("items.{i}.id") == session.id }
}

test "the server agrees with the model" (story: Story) {
  with_server(() => {
    users = Who.all.map(who => User { person: scenes.linked("the {who}", who.name) })
    var model = Model { users }, began = List<Moment>()
    for index, step in story {
      move_clock(1m)
      began.push(Moment.from_ms(scenarios.checkpoint().at))
      move_clock(1m)
      match step {
        :sign_in(who) => model.call(who, index, knows_pin: true)
        :guess(who, times) => for _ in 0..times { model.call(who, index, knows_pin: false) }
        :link(who) => model.link(who, index)
        :visit(who, still_uses) => model.visit(who, still_uses)
        :new_pin(who) => {
          edit user = model.users[Int(who)]
          user.person.pin = "{5000 + index}"
          user.needs_pin = false
          expect scenes.choose_pin(user.person, user.person.pin).status() == 204
        }
        :notice(steps_late) => {
          // The milliseconds keep two notices about one step from being the same notice.
          first = max(index + 1 - steps_late, 0)
          model.notice(first, "{began[first] + 1ms * index}")
        }
        :wait(half_months) => {
          move_clock(day * 15 * half_months)
          model.today += 15 * half_months
        }
        :crash => {
          kill()
          start([])
        }
      }
    }

    for who in Who.all { model.call(who, story.size, knows_pin: true) }
  })
}
