// Runs generated stories on the real server, and on a plain model of README.md's rules. The model
// calls none of the server's code. It counts whole days, and orders events by their step.
import server/scenarios { day, kill, move_clock, start }
import ./scenes { Listed, Person, gateway, office, with_server }

with scenarios

// Three farmers who share one phone. At first only the owner uses the second.
table Who   | quiet_days: Int | lapse_days: Int {
  owner     | 90              | 180
  household | 60              | 120
  borrower  | 15              | 30
}

table Phone | number: Str  | for_carrier: Str {
  first     | "0712345678" | "+254712345678"
  second    | "0110000001" | "+254110000001"
}

type Few = Int where 1 <= it <= 6
type Couple = Int where 0 <= it <= 2

type Step =
  | sign_in(Who, Phone)
  | guess(Who, Phone, times: Few)
  | keep_guessing(Who, Phone, short_by: Couple)
  | stranger(Phone)
  | hang_up
  | link(Who, Phone, steps_back: Few?)
  | visit(Who, Phone, still_uses: Bool)
  | close_followups
  | new_pin(Who)
  | old_pin(Who, changes_back: Few)
  // These use the last session that unlocked an account, which may be shut by now.
  | own_pin(changes_back: Few?)
  | guess_in_call(times: Few)
  | notice(Phone, steps_late: Few)
  | upload(first_late: Few, second_late: Few)
  // These are pairs of the others, which would seldom be drawn in that order.
  | leave_and_link(Who, Phone)
  | new_pin_and_link(Who, Phone, steps_back: Few?)
  | new_pin_and_old(Who, changes_back: Few)
  | sign_in_and_own_pin(Who, Phone)
  | own_pin_and_guess(Who, changed_on: Phone, guessed_on: Phone)
  | wait(half_months: Few)
  | next_day
  | crash
  | wrong_key(Who, Phone)

type Story = List<Step> where it.size <= 30

// A step takes four minutes, so a session's half hour is over at the eighth step after it.
const steps_in_a_session = 8

// `records` has the id of each record's session.
data Farmer {
  person: Person,
  records: List<Text> = [],
  old_pins: List<Text> = [],
  sessions_before_agents_pin: Size = 0,
}

// One farmer's use of one phone.
data Use {
  first_step: Int,
  heard_on: Int,
  wrong_pins: Int = 0,
  wrong_when_quiet: Int = 0,
  left_at_step: Int? = none,
  is_cut_off: Bool = false,
  called_on: Int? = none,
}

data Opened {
  id: Text,
  phone: Phone,
  step: Int,
  access: Text,
  who: Who?,  // whose account it unlocked
  user_since_step: Int,
  is_over: Bool = false,
}

data Reported { id: Text, phone: Phone, step: Int, sessions_before: Int }

data Model {
  farmers: List<Farmer>,
  links: Map<(Who, Phone), Use> = Map(),
  guesses: Map<(Who, Phone, Text), Int> = Map(),  // how many wrong ones each PIN has had
  needs_pin: Set<(Who, Phone)> = Set(),
  chose_pin: Set<Who> = Set(),
  pin_changed: Set<Who> = Set(),
  closed: Set<Who> = Set(),
  sessions: List<Opened> = [],
  notices: List<Reported> = [],
  began: List<Moment> = [],  // a time before all that each step did
  step: Int = 0,
  today: Int = 0,
}

fn Model.person(self, who: Who) -> Person { @farmers[Int(who)].person }

fn Model.total(self, who: Who, phone: Phone) -> Int {
  @guesses.get((who, phone, @person(who).pin)) else 0
}

// Whether some notice lists this session with this farmer as its `exposed_account`.
fn Model.did_expose(self, session: Opened, who: Who) -> Bool {
  session.who == who and @notices.any(notice => {
    notice.phone == session.phone and session.user_since_step < notice.step <= session.step
  })
}

fn Model.is_exposed(self, who: Who) -> Bool {
  @sessions[@farmers[Int(who)].sessions_before_agents_pin..].any(it => @did_expose(it, who))
}

fn Model.needs_new_pin(self, who: Who, phone: Phone) -> Bool {
  @total(who, phone) == 30 or @is_exposed(who)
}

fn Model.standing(self, who: Who, phone: Phone) -> Text {
  use = @links.get((who, phone)) else return "not linked"
  silence = @today - use.heard_on
  if use.is_cut_off { return "reassigned" }
  if use.left_at_step is not none { return "ended" }
  if @needs_new_pin(who, phone) { return "needs_new_pin" }
  if silence >= who.lapse_days { return "silent" }
  if use.wrong_when_quiet == 2 { return "locked" }
  if use.wrong_pins == 5 { return "paused" }
  "holds"
}

fn Model.holds(self, who: Who, phone: Phone) -> Bool { @standing(who, phone) == "holds" }

fn Model.compare_links(self) {
  for (who, phone), use in @links {
    expect scenes.listed(@person(who), phone.number) == Listed {
      standing: @standing(who, phone),
      wrong_pins: use.wrong_pins,
      total_wrong_pins: @total(who, phone),
    }
  }
}

fn Model.reason(self, who: Who) -> Text? {
  phones = Phone.all.filter(phone => @links.has((who, phone)))
  standings = phones.map(phone => @standing(who, phone))
  if @closed.has(who) { return none }
  if @is_exposed(who) { return "exposed" }
  if standings.has("needs_new_pin") { return "needs_new_pin" }
  if @pin_changed.has(who) { return "pin_changed" }
  if standings.has("locked") { return "locked" }
  for phone in phones {
    use = @links[(who, phone)]
    called_late = use.called_on is some(called_on) and called_on >= use.heard_on + who.lapse_days
    was_locked = use.wrong_when_quiet == 2
    if @standing(who, phone) == "silent" and (called_late or was_locked) { return "silent" }
  }

  if standings.has("holds") or standings.has("paused") { return none }
  lost = phones.filter(phone => @standing(who, phone) == "reassigned")
  if lost.any(phone => @links[(who, phone)].left_at_step is none) { "cut_off" } else { none }
}

fn Model.compare_followups(self) {
  var expected = List<scenes.Followup>()
  for reason in ["exposed", "needs_new_pin", "pin_changed", "locked", "silent", "cut_off"] {
    for who in Who.all.sorted_by(who => @person(who).account) {
      if @reason(who) != reason { continue }
      phones = [Phone.second, Phone.first].filter(phone => @links.has((who, phone)))
      links = phones.map(phone => scenes.ListedLink {
        number: phone.for_carrier,
        role: who.name,
        standing: @standing(who, phone),
      })

      account = @person(who).account
      expected.push(scenes.Followup { account, name: "the {who}", reason, links })
    }
  }

  expect scenes.followup_items(limit: 2) == expected
}

fn Model.close_followup(edit self, who: Who) {
  status = match @reason(who) {
    none => 404
    some("exposed") => 409
    some(_) => 204
  }

  expect scenes.close_followup(@person(who)).status() == status
  if status == 204 { @closed.add(who) }
}

fn Model.reopen(edit self, who: Who) { @closed.retain(other => other != who) }

fn Model.hear_from(edit self, who: Who, phone: Phone) {
  @links[(who, phone)].heard_on = @today
  @links[(who, phone)].wrong_pins = 0
  @links[(who, phone)].wrong_when_quiet = 0
}

fn Model.count_guess(edit self, who: Who, phone: Phone) {
  @guesses.increment((who, phone, @person(who).pin))
  edit use = @links[(who, phone)]
  use.wrong_pins += 1
  if @today - use.heard_on >= who.quiet_days { use.wrong_when_quiet += 1 }
  if use.wrong_pins == 5 and @chose_pin.has(who) {
    @pin_changed.add(who)
    @reopen(who)
    expect scenes.followup_items().any(item => item.account == @person(who).account)
  }
}

fn Model.end_sessions(edit self, is_ended: fn(Opened) -> Bool) {
  for edit session in @sessions {
    if is_ended(session) { session.is_over = true }
  }
}

fn Model.call(edit self, who: Who, phone: Phone, knows_pin: Bool) {
  person = @person(who)
  reply = scenes.call(if knows_pin { person } else { person.with_pin("0000") }, phone.number)
  if @holds(who, phone) {
    if knows_pin { @hear_from(who, phone) } else { @count_guess(who, phone) }
  }

  access = match @standing(who, phone) {
    "holds" if knows_pin => "full"
    "holds" | "paused" => "general_advice"
    else => "see_agent"
  }

  @note_session(reply, phone, access, if access == "full" { who } else { none })
  if edit @links.get((who, phone)) is some(use) { use.called_on = @today }
  if access == "see_agent" and @links.has((who, phone)) { @reopen(who) }

  // Whatever the reasons are, a farmer who is sent to an agent is one whom agents hear of.
  is_current = @standing(who, phone) is not "not linked" | "reassigned" | "ended"
  if access == "see_agent" and is_current {
    expect scenes.followup_items().any(item => item.account == person.account)
  }
}

// Guesses until only `short_by` tries are left. The farmer's own calls come between the guesses.
fn Model.keep_guessing(edit self, who: Who, phone: Phone, short_by: Couple) {
  if not @holds(who, phone) { return }
  for count in 0..30 - short_by - @total(who, phone) {
    if count % 4 == 0 { @call(who, phone, knows_pin: true) }
    @call(who, phone, knows_pin: false)
  }
}

fn Model.note_session(edit self, reply: scenarios.Reply, phone: Phone, access: Str, who: Who?) {
  expect reply.text_at("access") == access
  user_since_step = if who is some(user) { @links[(user, phone)].first_step } else { 0 }
  session = Opened { id: reply.text_at("id"), phone, step: @step, access, who, user_since_step }
  @sessions.push(session)
  @try_session(session)
}

fn Model.has_full_access(self, session: Opened) -> Bool {
  is_live = not session.is_over and @step - session.step < steps_in_a_session
  session.who is some(who) and is_live and @holds(who, session.phone)
}

// Uses each route that shows a name or records.
fn Model.try_session(edit self, session: Opened) {
  path = "/sessions/{session.id}"
  if session.who is some(who) and @has_full_access(session) {
    expect gateway().get("{path}/farmer").text_at("name") == "the {who}"
    expect scenes.add_record(path, "by the {who}").status() == 201
    @farmers[Int(who)].records.push(session.id)

    listed = gateway().get("{path}/records?limit=1000")
    records = @farmers[Int(who)].records
    expect listed.int_at("items.size") == records.size
    suspects = @sessions.filter(opened => @did_expose(opened, who)).map(opened => opened.id)
    for i, id in records.reversed() {
      expect listed.json_at("items.{i}.suspect") == "{suspects.has(id)}"
    }

    for other in Who.all { expect listed.contains("by the {other}") == (other == who) }
  } else {
    expect scenes.is_shut(path)
  }
}

fn Model.hang_up(edit self) {
  last = @sessions.find_last_where(session => session.who is not none) else return
  expect gateway().delete("/sessions/{@sessions[last].id}").status() == 204
  @sessions[last].is_over = true
}

fn Model.link(edit self, who: Who, phone: Phone, steps_back: Few?) {
  // A backdated link begins after the notices about its step, and before all that the step did.
  from_step = max(@step - (steps_back else 0), 0)
  since: Text? = if steps_back is none { none } else { "{@began[from_step] + 1s}" }

  var first_step = from_step
  var is_allowed = @notices.all(notice => notice.phone != phone or notice.step <= from_step)
  if @needs_new_pin(who, phone) { is_allowed = false }
  if @links.get((who, phone)) is some(last) {
    if not last.is_cut_off { first_step = last.first_step }
    if last.is_cut_off and @needs_pin.has((who, phone)) { is_allowed = false }
    match last.left_at_step {
      some(left) => if since is not none and from_step <= left { is_allowed = false }
      none => if not last.is_cut_off { is_allowed = false }
    }
  }

  reply = scenes.link(@person(who), who.name, phone.number, since)
  expect reply.status() == if is_allowed { 201 } else { 409 }
  if not is_allowed { return }
  @links[(who, phone)] = Use { first_step, heard_on: @today }
  @end_sessions(session => session.who == who and session.phone == phone)
}

fn Model.visit(edit self, who: Who, phone: Phone, still_uses: Bool) {
  status = scenes.visit(@person(who), still_uses, phone.number).status()
  use = @links.get((who, phone)) else {
    expect status == 404
    return
  }

  is_over = use.left_at_step is not none or use.is_cut_off
  is_refused = is_over or (still_uses and @needs_new_pin(who, phone))
  expect status == if is_refused { 409 } else { 201 }
  if is_refused { return }
  if still_uses { @hear_from(who, phone) } else { @links[(who, phone)].left_at_step = @step }
}

fn Model.new_pin(edit self, who: Who) {
  pin = "{5000 + @step}"
  expect scenes.give_pin(@person(who), pin).status() == 204
  @note_new_pin(who, pin)
  @farmers[Int(who)].sessions_before_agents_pin = @sessions.size
  @chose_pin.retain(other => other != who)
  @pin_changed.retain(other => other != who)
}

fn Model.note_new_pin(edit self, who: Who, pin: Str) {
  @farmers[Int(who)].old_pins.push(@person(who).pin)
  @farmers[Int(who)].person.pin = pin
  @needs_pin.retain(((farmer, _)) => farmer != who)
  @end_sessions(session => session.who == who)
}

// Whoever has learned a PIN may still know it, so it's never set again.
fn Model.old_pin(edit self, who: Who, changes_back: Few) {
  (person, old_pins) = (@person(who), @farmers[Int(who)].old_pins)
  pin = old_pins.last_items(changes_back).first() else person.pin
  reply = scenes.give_pin(person, pin)
  expect reply.status() == 409 and reply.text_at("error") == "same_pin"
}

fn Model.own_pin(edit self, knows_pin: Bool, changes_back: Few?) {
  last = @sessions.find_last_where(session => session.who is not none) else return
  session = @sessions[last]
  who = session.who else panic("it unlocked an account")
  had = @farmers[Int(who)].old_pins + [@person(who).pin]
  pin = if changes_back is some(count) { had.last_items(count)[0] } else { "{7000 + @step}" }
  old_pin = if knows_pin { @person(who).pin } else { "0000" }
  reply = scenes.change_pin("/sessions/{session.id}", old_pin, pin)
  if not @has_full_access(session) {
    expect reply.status() == 403 and reply.text_at("error") == "no_full_access"
  } else if not knows_pin {
    expect reply.status() == 403 and reply.text_at("error") == "wrong_pin"
    @guesses.increment((who, session.phone, @person(who).pin))
  } else if had.has(pin) {
    expect reply.status() == 409 and reply.text_at("error") == "same_pin"
  } else {
    expect reply.status() == 204
    @note_new_pin(who, pin)
    @chose_pin.add(who)
  }
}

// Returns the step that a reassignment came just before, and its time. The milliseconds keep two
// notices about one step from being the same notice.
fn Model.reassigned(self, steps_late: Few) -> (Int, Text) {
  step = max(@step + 1 - steps_late, 0)
  (step, "{@began[step] + 1ms * @step}")
}

fn Model.note_notice(edit self, id: Str, phone: Phone, step: Int) {
  for who in Who.all {
    @needs_pin.add((who, phone))
    was_over = @standing(who, phone) is "reassigned" | "ended"
    if edit @links.get((who, phone)) is some(use) and use.first_step < step {
      use.is_cut_off = true
      if not was_over { @reopen(who) }
    }
  }

  notice = Reported { id, phone, step, sessions_before: @sessions.size }
  @notices.push(notice)
  for who in Who.all {
    if @is_exposed(who) { @reopen(who) }
  }

  @compare_list(notice)
}

fn Model.compare_list(self, notice: Reported) {
  found = office().get("/notices/{notice.id}/sessions?limit=1000")
  var count = 0
  for i, session in @sessions {
    if session.phone != notice.phone or session.step < notice.step { continue }
    exposed = match session.who {
      some(who) if session.user_since_step < notice.step => "{@person(who).account}"
      else => "null"
    }

    item = "items.{count}"
    expect found.text_at("{item}.id") == session.id
    expect found.text_at("{item}.access") == session.access
    expect found.json_at("{item}.before_notice") == "{i < notice.sessions_before}"
    expect found.json_at("{item}.exposed_account") == exposed
    count += 1
  }

  expect found.int_at("items.size") == count
}

// Staff are told of everyone who could still get in from a number that they've just reported.
fn Model.compare_still_linked(self, reply: scenarios.Reply, reported: [Phone]) {
  var expected = List<scenes.Pair>()
  for phone in reported.sorted_by(phone => phone.for_carrier) {
    for who in Who.all.sorted_by(who => @person(who).account) {
      if @standing(who, phone) is "not linked" | "reassigned" | "ended" { continue }
      expected.push(scenes.Pair { number: phone.for_carrier, account: @person(who).account })
    }
  }

  expect scenes.still_linked(reply) == expected
}

fn Model.upload(edit self, steps_late: [Few]) {
  rows = Phone.all.map(phone => "{phone.for_carrier},{@reassigned(steps_late[Int(phone)]).1}\n")
  reply = office().post("/notices/upload", "number,reassigned_at\n{rows.join("")}", :text)
  expect reply.int_at("rows") == 2

  var late = 0
  for phone in Phone.all {
    (step, at) = @reassigned(steps_late[Int(phone)])
    saved = office().get("/numbers/{phone.number}/notices")
    times =
      List.filled_by(saved.int_at("items.size"), i => saved.text_at("items.{i}.reassigned_at"))
    index = times.find(at) else panic("a row is lost")
    id = saved.text_at("items.{index}.id")
    @note_notice(id, phone, step)

    sessions = @sessions.count(session => session.phone == phone and session.step >= step)
    if sessions == 0 { continue }
    expect reply.text_at("late.{late}.id") == id
    expect reply.text_at("late.{late}.number") == phone.for_carrier
    expect reply.int_at("late.{late}.sessions") == sessions
    late += 1
  }

  expect reply.int_at("late.size") == late
  @compare_still_linked(reply, Phone.all)
}

// Nothing is judged or saved under another key, so the story goes on as if this hadn't happened.
fn Model.use_wrong_key(self, who: Who, phone: Phone) {
  kill()
  since = scenarios.checkpoint()
  start(["PIN_KEY={scenes.pin_key}-{@step}"])
  person = @person(who)
  expect scenes.call(person, phone.number).end is not :status(201)
  expect scenes.give_pin(person, person.pin).end is not :status(204)
  expect since.exit_codes() == [2]
  start(["PIN_KEY={scenes.pin_key}"])
}

// A story's other steps take under three hours in all, so a pause ends just when a day is waited.
fn Model.wait(edit self, days: Int) {
  move_clock(day * days)
  @today += days
  @end_sessions(_ => true)
  for _, edit use in @links {
    if use.wrong_pins == 5 { use.wrong_pins = 0 }
  }
}

fn Model.take_step(edit self, step: Step) {
  match step {
    :sign_in(who, phone) => @call(who, phone, knows_pin: true)
    :guess(who, phone, times) => for _ in 0..times { @call(who, phone, knows_pin: false) }
    :keep_guessing(who, phone, short_by) => @keep_guessing(who, phone, short_by)
    :stranger(phone) =>
      @note_session(scenes.call(none, phone.number), phone, "general_advice", none)
    :hang_up => @hang_up()
    :link(who, phone, steps_back) => @link(who, phone, steps_back)
    :visit(who, phone, still_uses) => @visit(who, phone, still_uses)
    :close_followups => for who in Who.all { @close_followup(who) }
    :new_pin(who) => @new_pin(who)
    :old_pin(who, changes_back) => @old_pin(who, changes_back)
    :own_pin(changes_back) => @own_pin(knows_pin: true, changes_back: changes_back)
    :guess_in_call(times) => for _ in 0..times { @own_pin(knows_pin: false, changes_back: none) }
    :notice(phone, steps_late) => {
      (first, at) = @reassigned(steps_late)
      reply = scenes.report_reassigned(at, phone.for_carrier)
      @note_notice(reply.text_at("id"), phone, first)
      @compare_still_linked(reply, [phone])
    }
    :upload(first_late, second_late) => @upload([first_late, second_late])
    :leave_and_link(who, phone) => {
      @visit(who, phone, still_uses: false)
      @link(who, phone, none)
    }
    :new_pin_and_link(who, phone, steps_back) => {
      @new_pin(who)
      @link(who, phone, steps_back)
    }
    :new_pin_and_old(who, changes_back) => {
      @new_pin(who)
      @old_pin(who, changes_back)
    }
    :sign_in_and_own_pin(who, phone) => {
      @call(who, phone, knows_pin: true)
      @own_pin(knows_pin: true, changes_back: none)
    }
    :own_pin_and_guess(who, changed_on, guessed_on) => {
      @take_step(:sign_in_and_own_pin(who, changed_on))
      @take_step(:guess(who, guessed_on, times: 5))
    }
    :wait(half_months) => @wait(15 * half_months)
    :next_day => @wait(1)
    :crash => {
      kill()
      start([])
    }
    :wrong_key(who, phone) => @use_wrong_key(who, phone)
  }
}

fn play(story: [Step]) {
  with_server(() => {
    var model = Model { farmers: Who.all.map(who => Farmer { person: scenes.enroll("the {who}") }) }
    for (who, phone) in Who.all.map(who => (who, Phone.first)) + [(Who.owner, Phone.second)] {
      expect scenes.link(model.person(who), who.name, phone.number).status() == 201
      model.links[(who, phone)] = Use { first_step: -100, heard_on: 0 }
    }

    // So that there are calls under way from the start.
    opening = Who.all.map(who => Step.sign_in(who, :first))
    for step in opening + story {
      move_clock(2m)
      model.began.push(Moment.from_ms(scenarios.checkpoint().at))
      move_clock(2m)
      model.take_step(step)
      model.compare_links()
      model.compare_followups()
      for session in copy model.sessions {
        is_recent = model.step - session.step <= steps_in_a_session
        if session.who is not none and is_recent { model.try_session(session) }
      }

      model.step += 1
    }

    for who in Who.all {
      for phone in Phone.all { model.call(who, phone, knows_pin: true) }
    }

    for notice in model.notices { model.compare_list(notice) }
  })
}

test "the server agrees with the model" (story: Story) { play(story) }

test "the server agrees with the model about a farmer who is cut off twice" {
  play([
    :link(:borrower, :second, steps_back: 2),
    :sign_in(:borrower, :second),
    :leave_and_link(:borrower, :second),
    :sign_in(:borrower, :second),
    :upload(first_late: 1, second_late: 3),
    :link(:borrower, :second, steps_back: none),
    :new_pin_and_link(:borrower, :second, steps_back: 6),
    :link(:borrower, :second, steps_back: 2),
    :sign_in(:borrower, :second),
    :notice(:second, steps_late: 6),
    :notice(:second, steps_late: 5),
    :link(:borrower, :second, steps_back: none),
    :new_pin_and_link(:borrower, :second, steps_back: none),
  ])
}

test "the server agrees with the model about PINs that are chosen in calls" {
  play([
    :keep_guessing(:owner, :second, short_by: 2),
    :sign_in(:owner, :second),
    :guess_in_call(times: 3),
    :sign_in_and_own_pin(:owner, :first),
    :sign_in(:owner, :second),
    :own_pin(changes_back: 2),
    :own_pin(changes_back: none),
    :notice(:first, steps_late: 6),
    :notice(:second, steps_late: 3),
    :link(:owner, :first, steps_back: none),
    :notice(:second, steps_late: 6),
  ])
}

test "the server agrees with the model about pauses after a PIN is chosen in a call" {
  play([
    :guess(:owner, :second, times: 5),
    :own_pin_and_guess(:owner, changed_on: :first, guessed_on: :second),
    :own_pin_and_guess(:borrower, changed_on: :first, guessed_on: :first),
    :close_followups,
    :next_day,
    :guess(:owner, :second, times: 6),
    :visit(:owner, :second, still_uses: false),
    :sign_in(:borrower, :second),
    :notice(:first, steps_late: 1),
    :new_pin(:owner),
  ])
}

test "the server agrees with the model about a session under an earlier link and PIN" {
  play([
    :sign_in(:owner, :first),
    :notice(:first, steps_late: 1),
    :sign_in_and_own_pin(:owner, :second),
    :link(:owner, :first, steps_back: none),
    :sign_in_and_own_pin(:owner, :first),
    :notice(:first, steps_late: 6),
  ])
}

test "the server agrees with the model about links that began after a notice's date" {
  play([
    :link(:household, :second, steps_back: none),
    :link(:borrower, :second, steps_back: none),
    :guess(:borrower, :second, times: 5),
    :notice(:second, steps_late: 4),
    :visit(:household, :second, still_uses: false),
    :upload(first_late: 1, second_late: 6),
    :leave_and_link(:household, :second),
    :wait(half_months: 2),
    :upload(first_late: 1, second_late: 1),
  ])
}
