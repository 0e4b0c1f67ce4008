// A number gets a new owner, with no notice from the carrier.
import tasks
import server/scenarios { kill, start }
import ./scenes { Person, access, agent, answer, link, on_day, otienos_phone, stop_clock_at, visit }

with scenarios

fn take_phone(person: Person, role: Str = "owner") -> Text {
  answer(link(person, role, otienos_phone))
}

fn history() -> List<Text> {
  ["links", "visits"].map(list => agent().get("/numbers/{otienos_phone}/{list}").body)
}

// Otieno has left his phone, and nobody has asked Wanjiku about it since. Kamau has it now.
fn with_owner_gone(scene: fn(Person, Person, Person)) {
  scenes.with_two_phones((wanjiku, otieno, _) => {
    kamau = scenes.enroll("Kamau")
    stop_clock_at(on_day(1))
    expect visit(wanjiku, true, otienos_phone).status() == 201
    stop_clock_at(on_day(2))
    expect visit(otieno, false, otienos_phone).status() == 201
    stop_clock_at(on_day(3))
    expect access(wanjiku, otienos_phone) == "full"
    scene(wanjiku, otieno, kamau)
  })
}

test "a new owner waits until an agent has confirmed or ended the old household's links" {
  with_owner_gone((wanjiku, _, kamau) => {
    earlier = history()
    expect take_phone(kamau) == "409 unchecked_links"
    kill()
    start([])
    expect history() == earlier
    expect visit(wanjiku, each(true, false), otienos_phone).status() == 201
    expect take_phone(kamau) == "201"
  })
}

test "the same owner, a borrower, and an owner after a notice don't have to wait" {
  with_owner_gone((_, otieno, kamau) => {
    match each(0..3) {
      0 => expect take_phone(otieno) == "201"
      1 => expect take_phone(kamau, "borrower") == "201"
      else => {
        _ = scenes.report_reassigned("{on_day(2)}", otienos_phone)
        expect take_phone(kamau) == "201"
      }
    }
  })
}

test "an owner who stays on as a borrower is still the last owner" {
  with_owner_gone((wanjiku, otieno, kamau) => {
    expect take_phone(otieno, "borrower") == "201"
    expect take_phone(kamau) == "409 unchecked_links"
    _ = visit(wanjiku, true, otienos_phone)
    expect visit(otieno, false, otienos_phone).status() == 201
    expect take_phone(kamau) == "201"
  })
}

test "a visit counts by its order, even if the clock was set back" {
  with_owner_gone((wanjiku, _, kamau) => {
    stop_clock_at(on_day(0))
    expect take_phone(kamau) == "409 unchecked_links"
    _ = visit(wanjiku, true, otienos_phone)
    expect take_phone(kamau) == "201"
  })
}

test "a link's other refusals come first" {
  with_owner_gone((wanjiku, _, kamau) => {
    expect take_phone(wanjiku) == "409 already_linked"
    expect link(kamau, "owner", otienos_phone, "{on_day(4)}").status() == 400
    expect link(kamau, "owner", scenes.other_phone).status() == 201
    expect access(kamau, scenes.other_phone) == "full"
    _ = scenes.report_reassigned(scenes.now(), scenes.other_phone)
    expect take_phone(kamau) == "409 needs_new_pin"
  })
}

test "a new owner who races the visit is linked only after it" {
  with_owner_gone((wanjiku, _, kamau) => {
    (linking, _) = simulate(only: [], () => {
      tasks.all(() => take_phone(kamau), () => visit(wanjiku, true, otienos_phone))
    })

    expect linking is "201" | "409 unchecked_links"
    visits = agent().get("/numbers/{otienos_phone}/visits")
    expect visits.int_at("items.4.account") == wanjiku.account
    expect visits.int_at("items.size") == if linking == "201" { 6 } else { 5 }
  })
}

// Generated stories in which one number changes hands. The model calls none of the server's code.
// The clock only moves at a notice, so most steps have the same time.
type Who = first | second | third
type Role = owner | household

type Step =
  | link(Who, Role)
  | visit(Who, still_uses: Bool)
  | sign_in(Who)
  | notice(is_late: Bool)
  // These are pairs of the others, which would seldom be drawn in that order.
  | change_role(Who, Role)
  | change_owner(Who)

type Story = List<Step> where it.size <= 25

data Use {
  role: Role,
  first_day: Int,
  visited_at_step: Int,
  is_ended: Bool = false,
  is_cut_off: Bool = false,
}

fn Use.is_over(self) -> Bool { @is_ended or @is_cut_off }

data Owner { who: Who, ended_at_step: Int? = none }

data Model {
  people: List<Person>,
  links: Map<Who, Use> = Map(),
  last_owner: Owner? = none,
  step: Int = 0,
  today: Int = 0,
}

fn Model.answer_to_link(self, who: Who, role: Role) -> Text {
  if @links.get(who) is some(use) and not use.is_over() { return "409 already_linked" }
  if role is not :owner { return "201" }
  if @links.any((_, use) => use.role is :owner and not use.is_over()) { return "409 has_owner" }
  last = @last_owner else return "201"
  ended_at_step = last.ended_at_step else return "201"
  has_unchecked = @links.any((_, use) => not use.is_over() and use.visited_at_step < ended_at_step)
  if last.who != who and has_unchecked { "409 unchecked_links" } else { "201" }
}

fn Model.link(edit self, who: Who, role: Role) {
  @step += 1
  expected = @answer_to_link(who, role)
  expect take_phone(@people[Int(who)], role.name) == expected
  if expected != "201" { return }
  first_day = if @links.get(who) is some(last) and not last.is_cut_off {
    last.first_day
  } else {
    @today
  }

  @links[who] = Use { role, first_day, visited_at_step: @step }
  if role is :owner { @last_owner = Owner { who } }
}

fn Model.visit(edit self, who: Who, still_uses: Bool) {
  @step += 1
  if visit(@people[Int(who)], still_uses, otienos_phone).status() != 201 { return }
  @links[who].visited_at_step = @step
  if still_uses { return }
  @links[who].is_ended = true
  if @links[who].role is :owner { @last_owner = Owner { who, ended_at_step: @step } }
}

// A day then passes, and everyone gets a new PIN, so that they can be linked again.
fn Model.notice(edit self, is_late: Bool) {
  reassigned_on = if is_late { @today - 1 } else { @today }
  expect scenes.report_reassigned("{on_day(reassigned_on)}", otienos_phone).status() == 201
  for _, edit use in @links {
    if use.first_day <= reassigned_on { use.is_cut_off = true }
  }

  @next_day()
  for edit person in @people {
    person.pin = "{5000 + @today}"
    expect scenes.give_pin(person, person.pin).status() == 204
  }
}

fn Model.next_day(edit self) {
  @today += 1
  stop_clock_at(on_day(@today))
}

fn Model.take_step(edit self, step: Step) {
  match step {
    :link(who, role) => @link(who, role)
    :visit(who, still_uses) => @visit(who, still_uses)
    :sign_in(who) => _ = access(@people[Int(who)], otienos_phone)
    :notice(is_late) => @notice(is_late)
    :change_role(who, role) => {
      @visit(who, still_uses: false)
      @link(who, role)
    }
    :change_owner(who) => {
      if @last_owner is some(last) { @visit(last.who, still_uses: false) }
      @link(who, :owner)
    }
  }
}

fn play(story: [Step]) {
  scenes.with_server(() => {
    var model = Model { people: Who.all.map(who => scenes.enroll("the {who}")) }
    stop_clock_at(on_day(0))
    model.link(:first, :owner)
    model.next_day()
    model.link(:second, :household)
    for step in story { model.take_step(step) }
  })
}

test "a new owner is held up just while a link has had no visit since the last owner's end" (
  story: Story,
) {
  play(story)
}

test "the last owner is the one who counts, whoever owned the number before" {
  play([
    :change_owner(:third),
    :notice(is_late: true),
    :link(:third, :owner),
    :change_role(:second, :household),
    :link(:third, :owner),
    :change_role(:third, :household),
    :link(:first, :owner),
    :change_role(:third, :owner),
    :notice(is_late: false),
    :link(:second, :household),
    :link(:first, :owner),
  ])
}
