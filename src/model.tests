// Tests the server against a plain model, which is written from SPEC.md, README.md and NOTES.md and
// calls none of the server's code.
import time
import server/scenarios { Reply, TestClient, power_loss, start, wait }
import ./access { Role }
import ./testing/pages {
  all_between, between, cells, csv_body, destination, frame_names, limits_entries, linked_proposals,
  section,
}
import ./testing/shop {
  add_frame, hire, password, role_path, send_approval, send_limits, send_rejection, send_rename,
  sign_in, with_server,
}

type Person = ann | bo | cy
type MachineName = mill | router
type FrameName = g54 | g55 | g56  // as they're first called
type Letter = x | y | z | u | v | w
type Value = Int where -3 <= it <= 3
type Values = List<(Letter, Value)> where it.size <= 3
type Age = Int where 0 <= it <= 3  // 0 is the newest proposal.

table NewName | text: Str {
  g53         | "g53"
  g54         | "g54"
  big_g54     | "G54"
  g55         | "g55"
  big_g57     | "G57"
}

data Place { machine: MachineName, frame: FrameName }

// What's typed into the form for several frames.
type Rows = List<(FrameName, Values)> where it.size <= 3
data Several { machine: MachineName, rows: Rows, distances: Values = [] }

// Where a person is optional, none is the boss, who is always an admin.
type Action =
  | propose(Person, Place, Values)
  | propose_from_old_form(Person, Place, Values)
  | propose_and_approve(Person, Place, Values)
  | propose_several(Person, Several)
  | propose_several_from_old_form(Person, Several, outdated: FrameName)
  | approve(Person?, Age)
  | reject(Person, Age)
  | rename(Person?, Place, NewName)
  | set_travel(Person?, MachineName, Letter, (Value, Value)?)
  | set_role(Person?, Person, Role)
  | lose_power

type Actions = List<Action> where it.size <= 24

data User { name: Text, client: TestClient, role: Role, role_path: Text = "" }

// The history and the record of limits are kept as the lines that their pages and the CSV should
// have.
data Machine {
  path: Text,
  travel: Map<Letter, (Int, Int)>,
  revision: Int = 0,
  page_rows: List<List<Text>> = [],  // for each proposal
  csv_rows: List<Text> = [],
  entries: List<Text>,
  owners: Map<Text, FrameName> = Map(),  // of names, in lower case
}

data Frame { path: Text, name: Text, values: Map<Letter, Int> = Map(), revision: Int = 0 }

data Change { place: Place, base: Frame, values: Map<Letter, Int> }

data Proposal {
  path: Text,
  machine: MachineName,
  changes: List<Change>,
  by: Person,
  hour: Text,
  reason: Text,
  is_pending: Bool = true,
}

data Model {
  boss: User,
  watcher: TestClient,
  users: List<User> = [],
  machines: List<Machine> = [],
  frames: Map<Place, Frame> = Map(),
  proposals: List<Proposal> = [],
}

// The mill has every axis, and the router has four. Their frames have the same names.
fn Model.new() -> Model {
  boss = sign_in("boss")
  var model = Model {
    boss: User { name: "boss", client: boss, role: :admin },
    watcher: hire(boss, "olga", :operator),
  }

  for person in Person.all {
    (name, role) = (person.name, if person == :cy { Role.admin } else { Role.technician })
    client = hire(boss, name, role)
    model.users.push(User { name, client, role, role_path: role_path(boss, name) })
  }

  for machine in MachineName.all {
    letters = Letter.all.filter(letter => machine == :mill or letter is not :y | :v)
    travel = Map.of(letters, letter => (letter, if machine == :mill { (-3, 2) } else { (-2, 3) }))
    path = destination(boss.post("/machines", "name={machine}&{limits_form(travel)}", :form))
    model.machines.push(Machine { path, travel, entries: [entry("Set up by boss", Map(), travel)] })
    for frame in FrameName.all {
      model.frames[Place { machine, frame }] = Frame {
        path: add_frame(boss, path, frame.name),
        name: frame.name,
      }
    }
  }

  model
}

fn Model.user(self, person: Person?) -> User { @users[Int(person else return @boss)] }
fn User.is_technician(self) -> Bool { @role is :technician | :admin }
fn Letter.shown(self) -> Text { @name.upper_ascii() }
fn shown(value: Int?, blank: Str = "not set") -> Text { "{value else return blank}" }

// Actions are an hour apart, so the hour tells them apart.
fn this_hour() -> Text { hour_of(time.format(Clock.now())) }
fn hour_of(timestamp: Str) -> Text { timestamp.first_bytes(13).replace("T", " ") }

fn limits_form(travel: Map<Letter, (Int, Int)>) -> Text {
  travel.map((letter, (low, high)) => "{letter}_min={low}&{letter}_max={high}").join("&")
}

fn entry(deed: Str, was: Map<Letter, (Int, Int)>, now: Map<Letter, (Int, Int)>) -> Text {
  var rows = List<Text>()
  for letter in Letter.all {
    (old_ends, new_ends) = (shown_ends(was.get(letter)), shown_ends(now.get(letter)))
    if old_ends != new_ends { rows.push("{letter.shown()} {old_ends} {new_ends}") }
  }

  "{deed} at {this_hour()}: {rows.join(", ")}"
}

fn shown_ends(ends: (Int, Int)?) -> Text {
  (low, high) = ends else return "none none"
  "{low} {high}"
}

fn are_within(values: Map<Letter, Int>, travel: Map<Letter, (Int, Int)>) -> Bool {
  values.all((letter, value) => travel.get(letter) is some((low, high)) and low <= value <= high)
}

fn Model.frame(self, place: Place) -> Frame { @frames.get(place) else panic("every place has one") }
fn Model.machine(self, place: Place) -> Machine { @machines[Int(place.machine)] }

// The machine's frames, in the order of its table.
fn Model.places(self, machine: MachineName) -> List<Place> {
  FrameName.all
    .map(frame => Place { machine, frame })
    .sorted_by(place => @frame(place).name.lower_ascii())
}

fn Model.is_edited(self, change: Change) -> Bool {
  @frame(change.place).revision != change.base.revision
}

fn Model.is_stale(self, proposal: Proposal) -> Bool {
  proposal.changes.any(change => @is_edited(change))
}

fn Model.is_within_travel(self, change: Change) -> Bool {
  are_within(change.values, @machine(change.place).travel)
}

fn Change.alters(self) -> Bool {
  @values.any((letter, value) => @base.values.get(letter) != value)
}

fn by_letter(typed: Values) -> Map<Letter, Int> {
  Map.of(typed, ((letter, value)) => (letter, Int(value)))
}

// Someone else's password. It's tried before each proposal and approval, and has to change nothing.
fn Model.wrong_password(self, by: Person?) -> Text {
  password(@user(if by == :ann { :bo } else { :ann }).client)
}

// `lag` is how many revisions ago the form was opened.
fn Model.propose(edit self, by: Person, place: Place, typed: Values, lag: Int = 0) {
  change = Change { place, base: @frame(place), values: by_letter(typed) }
  fields = change.values.map((letter, value) => "&{letter}={value}").join("")
  refusal = if lag > 0 {
    some(409)
  } else if not change.alters() or not @is_within_travel(change) {
    some(400)
  } else {
    none
  }

  form = "revision={change.base.revision - lag}{fields}"
  @send(by, "{change.base.path}/proposals", form, refusal, [change])
}

// The `outdated` frame's row is from a revision ago.
fn Model.propose_several(edit self, by: Person, several: Several, outdated: FrameName? = none) {
  rows = Map.of(several.rows, ((name, typed)) => (name, by_letter(typed)))
  distances = by_letter(several.distances)
  var fields = distances.map((letter, distance) => "move_{letter}={distance}")
  for name, typed in rows {
    frame = @frame(Place { machine: several.machine, frame: name })
    fields.push("frame={frame.path.last_bytes(32)}")
    fields.push("revision={frame.revision - if name == outdated { 1 } else { 0 }}")
    for letter in Letter.all { fields.push("{letter}={shown(typed.get(letter), "")}") }
  }

  var changes = List<Change>(), is_faulty = false
  for place in @places(several.machine) {
    var change = Change { place, base: @frame(place), values: rows.get(place.frame) else continue }
    for letter, distance in distances {
      if distance == 0 { continue }
      if change.base.values.get(letter) is some(was) and not change.values.has(letter) {
        change.values[letter] = was + distance
      } else {
        is_faulty = true
      }
    }

    if not @is_within_travel(change) { is_faulty = true }
    if change.alters() { changes.push(change) }
  }

  refusal = if outdated is some(name) and rows.has(name) {
    some(409)
  } else if is_faulty or changes.is_empty() {
    some(400)
  } else {
    none
  }

  path = "{@machines[Int(several.machine)].path}/proposals"
  if rows.is_empty() {
    status = @user(by).client.post(path, "reason=None", :form).status()
    expect status == if @user(by).is_technician() { 400 } else { 403 }
  } else {
    @send(by, path, fields.join("&"), refusal, changes)
  }
}

// Sends either form. `refusal` is the status that a technician should get, unless it's accepted.
fn Model.send(edit self, by: Person, path: Str, fields: Str, refusal: Int?, changes: List<Change>) {
  (user, reason) = (@user(by), "Reason {@proposals.size}")
  form = "{fields}&reason={reason.percent_encode()}"
  expect user.client.post(path, "{form}&{@wrong_password(by)}", :form).status() == 403
  reply = user.client.post(path, "{form}&{password(user.client)}", :form)

  if not user.is_technician() {
    expect reply.status() == 403
  } else if refusal is some(status) {
    expect reply.status() == status
  } else {
    machine = changes[0].place.machine
    @proposals.push(Proposal {
      path: destination(reply),
      machine,
      changes,
      by,
      hour: this_hour(),
      reason,
    })
  }
}

fn Model.approval_status(self, by: Person?, proposal: Proposal) -> Int {
  if not @user(by).is_technician() { return 403 }
  if not proposal.is_pending { return 409 }
  if by == proposal.by { return 403 }

  is_proper = @user(proposal.by).is_technician()
    and not @is_stale(proposal)
    and proposal.changes.all(change => @is_within_travel(change))
  if is_proper { 303 } else { 409 }
}

fn Model.approve(edit self, by: Person?, age: Age) {
  at = @proposals.size - 1 - age
  proposal = copy @proposals.get(at) else return
  (user, expected) = (@user(by), @approval_status(by, proposal))
  expect user.client.get(proposal.path).contains("{proposal.path}/approve") == (expected == 303)
  expect user.client.post("{proposal.path}/approve", @wrong_password(by), :form).status() == 403
  expect send_approval(user.client, proposal.path).status() == expected
  if expected != 303 { return }

  @proposals[at].is_pending = false
  lines = proposal.changes.map(change => @apply(proposal, change, user.name))
  @machines[Int(proposal.machine)].page_rows.push(lines)
}

// Returns the frame's line in the history.
fn Model.apply(edit self, proposal: Proposal, change: Change, approver: Str) -> Text {
  place = change.place
  edit frame = @frames.get(place) else panic("every place has one")
  edit machine = @machines[Int(place.machine)]
  frame.revision += 1

  var new_values = List<Text>()
  for letter in Letter.all {
    value = change.values.get(letter) else continue
    was = frame.values.get(letter)
    numbers = "{shown(was, "")},{value},{shown(was.map(from => value - from), "")}"
    machine.csv_rows.push(
      "{this_hour()},{place.machine},{frame.name},{frame.revision},{letter.shown()},{numbers},{proposal.by},{proposal.hour},{approver},{proposal.reason}"
    )
    new_values.push("{letter.shown()} {value}")
    frame.values[letter] = value
  }

  "{proposal.path},{this_hour()},{frame.name},{frame.revision},{new_values.join(", ")},{proposal.by},{approver}"
}

fn Model.reject(edit self, by: Person, age: Age) {
  user = @user(by)
  edit proposal = @proposals.get(@proposals.size - 1 - age) else return
  expected = if not user.is_technician() { 403 } else if proposal.is_pending { 303 } else { 409 }
  expect send_rejection(user.client, proposal.path).status() == expected
  if expected == 303 { proposal.is_pending = false }
}

fn Model.rename(edit self, by: Person?, place: Place, name: Str) {
  user = @user(by)
  is_taken = @places(place.machine)
    .any(other => other != place and @frame(other).name.equals_no_case_ascii(name))
  is_anothers = not @frame(place).values.is_empty()
    and @machine(place).owners.get(name.lower_ascii()) is some(owner)
    and owner != place.frame
  expected = if user.role != :admin { 403 } else if is_taken or is_anothers { 409 } else { 303 }

  edit frame = @frames.get(place) else panic("every place has one")
  expect send_rename(user.client, frame.path, name).status() == expected
  if expected == 303 and name != frame.name {
    frame.name = name
    frame.revision += 1
  }
}

// With no ends, this takes the axis off the machine.
fn Model.set_travel(
  edit self,
  by: Person?,
  name: MachineName,
  letter: Letter,
  ends: (Value, Value)?,
) {
  user = @user(by)
  var travel = copy @machines[Int(name)].travel
  if ends is some((one, other)) {
    travel[letter] = (min(one, other), max(one, other))
  } else {
    travel.retain((kept, _) => kept != letter)
  }

  fits = @frames.all((place, frame) => place.machine != name or are_within(frame.values, travel))
  expected = if user.role != :admin {
    403
  } else if travel.is_empty() {
    400
  } else if fits {
    303
  } else {
    409
  }

  edit machine = @machines[Int(name)]
  reply = send_limits(user.client, machine.path, machine.revision, limits_form(travel))
  expect reply.status() == expected
  if expected == 303 {
    if travel != machine.travel {
      machine.entries.push(entry("Changed by {user.name}", machine.travel, travel))
    }

    machine.travel = travel
    machine.revision += 1
  }
}

fn Model.set_role(edit self, by: Person?, person: Person, role: Role) {
  giver = @user(by)
  edit user = @users[Int(person)]
  expected = if giver.role == :admin and by != person { 303 } else { 403 }
  expect giver.client.post(user.role_path, "role={role.name}", :form).status() == expected
  if expected == 303 { user.role = role }
}

fn Model.act(edit self, action: Action) {
  wait(1h)
  match action {
    :propose(by, place, values) => @propose(by, place, values)
    :propose_from_old_form(by, place, values) => @propose(by, place, values, lag: 1)
    :propose_and_approve(by, place, values) => {
      @propose(by, place, values)
      @approve(none, 0)
    }
    :propose_several(by, several) => @propose_several(by, several)
    :propose_several_from_old_form(by, several, outdated) => @propose_several(by, several, outdated)
    :approve(by, age) => @approve(by, age)
    :reject(by, age) => @reject(by, age)
    :rename(by, place, name) => @rename(by, place, name.text)
    :set_travel(by, machine, letter, ends) => @set_travel(by, machine, letter, ends)
    :set_role(by, person, role) => @set_role(by, person, role)
    :lose_power => {
      power_loss()
      start([])
    }
  }

  for place, frame in @frames {
    if frame.values.is_empty() { continue }
    @machines[Int(place.machine)].owners[frame.name.lower_ascii()] = place.frame
  }
}

fn Model.compare_machine(self, name: MachineName) {
  machine = @machines[Int(name)]
  page = @watcher.get(machine.path).body
  letters = Letter.all.filter(letter => machine.travel.has(letter))
  frames = @places(name).map(place => @frame(place))
  expect frame_names(page) == frames.map(frame => frame.name)
  for frame in frames {
    expect cells(page, frame.name)
      == letters.map(letter => shown(frame.values.get(letter))) + ["{frame.revision}"]
  }

  for letter, (low, high) in machine.travel {
    expect cells(page, letter.shown()) == ["{low}", "{high}"]
  }

  expect csv_rows(@watcher.get("{machine.path}/history.csv")) == machine.csv_rows
  expect page_rows(@watcher.get("{machine.path}/history"))
    == machine.page_rows.reversed().flat_map(lines => lines)

  entries = limits_entries(@watcher.get("{machine.path}/limits"))
  expect entries.map(line => without_minutes(line)) == machine.entries.reversed()
}

fn without_minutes(line: Str) -> Text { line.replace(":{between(line, ":", ":")}", "") }

fn csv_rows(file: Reply) -> List<Text> {
  csv_body(file)
    .map(row => "{hour_of(row[0])},{row[1..9].join(",")},{hour_of(row[9])},{row[10..].join(",")}")
}

fn page_rows(page: Reply) -> List<Text> {
  page.body.split_text(`<th><a href="`).list()[1..].map(row => {
    (path, when) = (row.cut('"').0, between(row, ">", "<"))
    "{path},{hour_of(when)},{cells(row, when).join(",")}"
  })
}

// What a reviewer is shown of a pending proposal.
fn Model.compare_card(self, proposal: Proposal, card: Str) {
  expect card.contains(proposal.path)
  names = proposal.changes.map(change => change.base.name)
  subject = if names.size == 1 { names[0] } else { "{names.size} frames" }
  expect card.contains(">{subject} on {proposal.machine}<")
  expect card.contains("<strong>{proposal.by}</strong> at {proposal.hour}")
  expect card.contains(">{proposal.reason}<")
  expect card.contains("This proposal is stale") == @is_stale(proposal)
  expect pages.largest_move(card) == largest_move(proposal)
  expect all_between(card, "<h3>", ",") == names
  for change in proposal.changes { @compare_section(change, section(card, change.base.name)) }
}

fn Model.compare_section(self, change: Change, section: Str) {
  expect section.contains("The frame was edited after") == @is_edited(change)
  name = @frame(change.place).name
  expect section.contains("now called <strong>{name}<") == (name != change.base.name)
  for letter in Letter.all {
    was = change.base.values.get(letter)
    if change.values.get(letter) is some(value) {
      moves = was.map(from => signed(value - from))
      expect cells(section, letter.shown()) == [shown(was), "{value}", moves else "first value"]
    } else if @machine(change.place).travel.has(letter) {
      expect cells(section, letter.shown()) == [shown(was), shown(was), "unchanged"]
    }
  }
}

fn signed(distance: Int) -> Text { "{if distance > 0 { "+" } else { "" }}{distance}" }

// Tries each size that a move can have, from the largest down.
fn largest_move(proposal: Proposal) -> Text {
  for size in reverse 1..=6 {
    for change in proposal.changes {
      for letter in Letter.all {
        distance =
          (change.values.get(letter) else continue) - (change.base.values.get(letter) else continue)
        if distance.abs() == size {
          return "{signed(distance)} µm, on {letter.shown()} of {change.base.name}"
        }
      }
    }
  }

  "none"
}

fn Model.compare(self) {
  for name in MachineName.all { @compare_machine(name) }

  pending = @proposals.filter(proposal => proposal.is_pending)
  list = @watcher.get("/proposals").body
  cards = list.split_text("<article>").list()[1..]
  expect cards.size == pending.size
  for i, proposal in pending { @compare_card(proposal, cards[i]) }

  for place, frame in @frames {
    linked = pending.filter(
      proposal => not @is_stale(proposal) and proposal.changes.any(change => change.place == place)
    )
    expect linked_proposals(@watcher.get(frame.path).body)
      == linked.first_items(20).map(proposal => "{proposal.path} by {proposal.by}")
  }

  for user in @users {
    expect user.client.get("/").status() == if user.role == :no_access { 403 } else { 200 }
  }
}

const mill_g54 = Place { machine: :mill, frame: :g54 }
const mill_g55 = Place { machine: :mill, frame: :g55 }
const mill_g56 = Place { machine: :mill, frame: :g56 }
const router_g54 = Place { machine: :router, frame: :g54 }

// A few random actions seldom get this far from an empty shop. It leaves four proposals pending.
// The oldest is for two frames, and the newest two are for one of those.
const opening: List<Action> = [
  :propose_and_approve(:ann, mill_g54, [(:x, 1), (:v, -1)]),
  :propose_several(:bo, Several {
    machine: :mill,
    rows: [(:g56, [(:x, 0), (:v, 1)]), (:g55, [(:x, -1), (:v, 0)])],
  }),
  :approve(none, 0),
  :propose_several(:cy, Several {
    machine: :mill,
    rows: [(:g55, []), (:g54, [(:y, 1)])],
    distances: [(:x, 1)],
  }),
  :propose(:cy, router_g54, [(:z, 3), (:u, -2), (:w, 1)]),
  :propose(:bo, mill_g54, [(:z, -3), (:u, 2), (:w, -2)]),
  :propose(:ann, mill_g54, [(:x, -2), (:y, 2)]),
]

fn run(actions: [Action]) {
  with_server(() => {
    var model = Model()
    for action in opening { model.act(action) }
    for action in actions {
      model.act(action)
      model.compare()
    }
  })
}

test "the server agrees with a plain model" (actions: Actions) with scenarios {
  set_time_limit(5m)
  run(actions)
}

test "the server agrees about an approval, whatever came between it and its proposal"
    with scenarios {
  set_time_limit(5m)

  // Each of these ends with the age that Ann's pending proposal has by then.
  (meanwhile, age): (List<Action>, Age) = each(
    ([:approve(:cy, 1)], 0),
    ([:approve(:bo, 2)], 0),
    ([:approve(:bo, 0)], 0),
    ([:reject(:ann, 0)], 0),
    ([:propose_and_approve(:bo, mill_g55, [(:x, 2)])], 1),
    ([:rename(none, mill_g54, :big_g54)], 0),
    ([:rename(none, mill_g54, :g54), :rename(:cy, mill_g55, :g53)], 0),
    ([:rename(none, mill_g54, :g53), :rename(:cy, mill_g55, :big_g54)], 0),
    ([:set_travel(none, :mill, :x, (-1, 1))], 0),
    ([:set_travel(none, :mill, :x, (-2, 1))], 0),
    ([:set_travel(none, :mill, :y, none)], 0),
    ([:set_travel(:cy, :router, :x, none)], 0),
    ([:set_role(:cy, :ann, :operator)], 0),
    ([:set_role(:cy, :ann, :no_access), :set_role(none, :ann, :admin)], 0),
    ([:set_role(none, :bo, :operator), :lose_power], 0),
  )

  run(meanwhile + [:approve(:ann, age), :approve(:bo, age), :approve(:cy, age)])
}

test "the server agrees about a proposal of several frames, whatever came before its approval"
    with scenarios {
  set_time_limit(5m)

  // Each of these ends with the age that Ann's proposal has by then.
  (meanwhile, age): (List<Action>, Age) = each(
    ([], 0),
    ([:propose_and_approve(:bo, mill_g54, [(:y, 2)])], 1),
    ([:propose_and_approve(:bo, mill_g55, [(:y, 2)])], 1),
    ([:propose_and_approve(:bo, mill_g56, [(:y, 2)])], 1),
    ([:set_travel(none, :mill, :v, (-1, 1))], 0),
    ([:rename(:cy, mill_g56, :g53)], 0),
    ([:reject(:bo, 0)], 0),
    ([:set_role(:cy, :ann, :operator), :lose_power], 0),
  )

  several = Several {
    machine: :mill,
    rows: [(:g56, []), (:g55, [])],
    distances: [(:x, -1), (:v, 1)],
  }

  proposing: List<Action> = [:propose_several(:ann, several)]
  run(proposing + meanwhile + [:approve(:ann, age), :approve(:bo, age), :approve(:cy, age)])
}
