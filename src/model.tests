// Takes generated steps on the server and on a plain model of it, and compares the two.
import json
import server/scenarios { Reply, TestClient }
import ./catalog { NamedBundle, NamedService, Place }
import ./copies { BundleCopy }
import ./scenes/replies { column, lines }
import ./scenes/steps {
  add_account, coordinator, erase, give_up, issue, mark, publish, put_service, rank, register,
  set_capacity,
}
import ./worlds { Letter, Letters, Small, closure, has_all_it_needs, usable_among }

pub type Pick = Int where 0 <= it <= 3
pub type ServiceName = tax | births | land
pub type Action = confirm | cancel | remove

pub type Step =
  | put_bundle(Letter, Small, Letters)
  | add_references(Letter, Letters)
  | delete_bundle(Letter)
  | put_service(ServiceName, Letters)
  | delete_service(ServiceName)
  | move_service(ServiceName, Pick)
  | resize(Small)
  | send(Small)
  | mark(Pick, Action)
  | publish(Letter, Small, Letters)
  | refresh(Letter)
  | erase(Pick, Letter)
  | erase_old(Pick)
  | give_up(Pick, Letter)
  | give_up_current(Letter)

pub type Steps = List<Step> where it.size <= 14

// The two ministries give their bundles the same names.
table full_name(letter: Letter) -> Str {
  :a => "health/x"
  :b => "health/y"
  :c => "health/z"
  :d => "lands/x"
  :e => "lands/y"
  :f => "lands/z"
}

fn full_names(letters: Letters) -> List<Str> {
  Letter.all.filter(each => letters.has(each)).map(each => full_name(each))
}

type Status = in_transit | confirmed | canceled | removed

data Line { name: Text, edition: Int, bytes: Int, is_erased: Bool = false }

data Batch {
  service: Text,
  manifest: List<Line>,
  names: List<Text>,  // those that haven't been erased, or had a new edition since
  bytes: Int,
  status: Status,
}

// A service's turn at the space.
data Turn { service: Text, outcome: Text, needed: List<Text>, added: List<Text>, free_bytes: Int }

pub type Model {
  health: TestClient,
  lands: TestClient,
  embassy: TestClient,
  capacity: Int = 0,
  bundles: List<NamedBundle> = [],    // in order of name
  services: List<NamedService> = [],  // in order of rank
  batches: List<Batch> = [],
  old_copies: List<BundleCopy> = [],  // in order of name and edition
}

// It begins with batches under way, a circle across both ministries and a service that has no room,
// which few random steps would reach.
pub fn Model.start() -> Model {
  var model = Model {
    health: add_account("health", "ministry"),
    lands: add_account("lands", "ministry"),
    embassy: add_account("embassy", "custodian"),
  }

  first: List<Step> = [
    :put_bundle(:a, 2, [:b]),
    :put_bundle(:b, 3, [:d]),
    :put_bundle(:d, 1, [:b, :c]),
    :put_bundle(:c, 4, []),
    :put_bundle(:e, 5, [:c]),
    :put_service(:tax, [:a]),
    :put_service(:births, [:e, :b]),
    :resize(4),
    :send(3),
    :mark(0, :confirm),
    :mark(2, :confirm),
  ]

  for step in first { model.take_step(step) }
  model
}

// ## The rules

fn Model.batch_of(self, name: Str) -> Size? {
  @batches.find_where(batch => batch.names.has(name) and batch.status is :in_transit | :confirmed)
}

fn Model.place(self, name: Str) -> Place {
  if not @bundles.any(each => each.name == name) { return :unregistered }
  at = @batch_of(name) else return :at_home
  if @batches[at].status is :confirmed { :confirmed } else { :in_transit }
}

fn Model.sent(self) -> List<Text> {
  @bundles.map(each => copy each.name).filter(name => @batch_of(name) is not none)
}

fn Model.size_of(self, names: [Text]) -> Int {
  @bundles.filter(each => names.has(each.name)).sum(each => each.bytes)
}

fn Model.old_bytes(self) -> Int { @old_copies.sum(each => Int(each.bytes)) }

fn Model.edition_of(self, name: Str) -> Int {
  @bundles.first_where(each => each.name == name)?.edition else 1
}

fn Model.current_copy(self, bundle: NamedBundle) -> BundleCopy? {
  at = try @batch_of(bundle.name)
  made = worlds.copy_of(bundle.name, bundle.edition, bundle.refers_to.map(to => to[..]), at + 1)
  BundleCopy { ..made, bytes: bundle.bytes, place: @place(bundle.name) }
}

fn Model.usable(self) -> List<BundleCopy> {
  usable_among(@old_copies + @bundles.filter_map(each => @current_copy(each)))
}

fn Model.is_spare(self, one: BundleCopy) -> Bool {
  @usable().any(each => each.name == one.name and each.edition > one.edition)
}

fn Model.recoverable(self) -> Set<Text> {
  names = @usable().map(each => copy each.name)
  Set.of(
    @services.filter(each => each.needs.all(need => names.has(need))).map(each => copy each.name)
  )
}

fn Model.restore_from(self, service: NamedService) -> List<BundleCopy> {
  if not @recoverable().has(service.name) { return [] }
  var found = List<BundleCopy>(), wanted = copy service.needs
  while wanted.pop() is some(name) {
    if found.any(each => each.name == name) { continue }
    editions = @usable().filter(each => each.name == name)
    newest = editions.max_by(each => each.edition) else panic("a usable copy lacks something")
    wanted.extend(newest.refers_to)
    found.push(newest)
  }

  found.sorted_by(each => each.name[..])
}

fn circle_of(bundles: [NamedBundle], name: Text) -> List<Text> {
  closure(bundles, [copy name]).filter(other => closure(bundles, [copy other]).has(name))
}

// Returns each service's turn, and the selected bundles.
fn Model.plan(self) -> (List<Turn>, List<Text>) {
  var turns = List<Turn>(), kept = @sent()
  for each in @services {
    needed = closure(@bundles, each.needs)
    added = needed.filter(name => not kept.has(name))
    free_bytes = @capacity - @old_bytes() - @size_of(kept)
    outcome = if needed.any(name => @place(name) is :unregistered) {
      "incomplete"
    } else if @size_of(added) > free_bytes {
      "no_room"
    } else {
      "selected"
    }

    if outcome == "selected" { kept.extend(added) }
    turns.push(Turn { service: each.name, outcome, needed, added, free_bytes })
  }

  (turns, kept.sorted())
}

// ## Steps

pub fn Model.take_step(edit self, step: Step) {
  was_recoverable = @recoverable()
  match step {
    :put_bundle(letter, bytes, letters) =>
      @put_bundle(full_name(letter), bytes, full_names(letters))
    :add_references(letter, letters) => @add_references(full_name(letter), full_names(letters))
    :delete_bundle(letter) => @delete_bundle(full_name(letter))
    :put_service(service, letters) => @put_service(service.name, full_names(letters))
    :delete_service(service) => @delete_service(service.name)
    :move_service(service, to) => @move_service(service.name, to)
    :resize(third) => @resize(third * 3)
    :send(target) => @send(target + 1)
    :mark(back, action) => @mark(max(@batches.size - back, 1), action)
    :publish(letter, bytes, letters) => @publish(full_name(letter), bytes, full_names(letters))
    :refresh(letter) => @refresh(full_name(letter))
    :erase(back, letter) => @erase(max(@batches.size - back, 1), full_name(letter))
    :erase_old(at) => if copy @old_copies.get(at) is some(each) { @erase(each.batch_id, each.name) }
    :give_up(back, letter) =>
      @erase(max(@batches.size - back, 1), full_name(letter), even_if_current: true)
    :give_up_current(letter) => @give_up_current(full_name(letter))
  }

  if step is :publish(_, _, _) | :refresh(_) | :mark(_, :confirm) {
    expect @recoverable().has_all(was_recoverable)
  }
}

fn Model.owner_of(self, name: Str) -> TestClient {
  if name.starts_with("health/") { @health } else { @lands }
}

// The code that a PUT is refused with, and how its message ends.
fn Model.refusal(self, new: NamedBundle, after: [NamedBundle]) -> (Text, Text)? {
  was = try @bundles.first_where(each => each.name == new.name)
  if not closure(@bundles, @sent()).has(new.name) { return none }
  if was.refers_to.any(to => not new.refers_to.has(to))
      or (was.bytes != new.bytes and @sent().has(new.name)) {
    return ("in_use", ".")
  }

  added = new.refers_to.filter(to => not was.refers_to.has(to))
  for name in closure(after, added) {
    if @place(name) is :unregistered { return ("unregistered", ": {name}.") }
  }

  for each in after {
    batches = circle_of(after, each.name).map(name => @batch_of(name))
    if batches.any(batch => batch != batches[0]) {
      ids = List.filled_by(@batches.size, at => at + 1).filter(id => batches.has(id - 1))
      return ("split_circle", ": {ids.map(id => "{id}").join(", ")}.")
    }
  }

  none
}

fn Model.put_bundle(edit self, name: Str, bytes: catalog.BundleBytes, refers_to: [Str]) {
  new = NamedBundle { ..worlds.bundle(name, bytes, refers_to), edition: @edition_of(name) }
  after = (@bundles.filter(each => each.name != name) + [new]).sorted_by(each => each.name[..])
  reply = register(@owner_of(name), name, bytes, refers_to)
  if @refusal(new, after) is some((code, ending)) {
    expect reply.status() == 409 and reply.text_at("code") == code
    expect reply.text_at("error").ends_with(ending)
  } else {
    expect reply.status() == 204
    @bundles = after
  }
}

// Few random PUTs would keep a bundle's size and all of its references.
fn Model.add_references(edit self, name: Str, added: [Str]) {
  was = copy (@bundles.first_where(each => each.name == name) else return)
  @put_bundle(name, was.bytes, was.refers_to.map(to => to[..]) + added)
}

fn Model.publish(edit self, name: Str, bytes: catalog.BundleBytes, refers_to: [Str]) {
  reply = publish(@owner_of(name), name, bytes, refers_to)
  if @place(name) is :unregistered {
    expect reply.status() == 404
    return
  }

  new = NamedBundle { ..worlds.bundle(name, bytes, refers_to), edition: @edition_of(name) }
  var after = @bundles.map(each => if each.name == name { copy new } else { copy each })
  if closure(after, new.refers_to).first_where(to => @place(to) is :unregistered) is some(first) {
    expect reply.status() == 409 and reply.text_at("code") == "unregistered"
    expect reply.text_at("error").ends_with(": {first}.")
    return
  }

  renewed = circle_of(after, new.name).filter(other => other != name and @sent().has(other))
  for at, was in copy @bundles {
    if was.name != name and not renewed.has(was.name) { continue }
    after[at].edition += 1
    if @current_copy(was) is some(sent) {
      @old_copies.push(BundleCopy { ..sent, serves_until: @batches.size })
      @batches[sent.batch_id - 1].names.retain(other => other != sent.name)
    }
  }

  @old_copies.sort_by(each => (each.name[..], each.edition))
  @bundles = after
  expect reply.status() == 201 and reply.int_at("edition") == @edition_of(name)
  expect reply.json_at("renewed") == json.encode(renewed)
}

// Few random steps would get a new edition abroad.
fn Model.refresh(edit self, name: Str) {
  was = copy (@bundles.first_where(each => each.name == name) else return)
  @publish(name, was.bytes, was.refers_to.map(to => to[..]))
  @resize(@capacity + 5)
  earlier = @batches.size
  @send(3)
  for at in earlier..@batches.size { @mark(at + 1, :confirm) }
}

fn Model.delete_bundle(edit self, name: Str) {
  is_known = @place(name) is not :unregistered
  is_refused = closure(@bundles, @sent()).has(name)
    or @old_copies.any(each => each.name == name or each.refers_to.has(name))
  status = @owner_of(name).delete("/bundles/{name}").status()
  expect status == if is_refused { 409 } else if is_known { 204 } else { 404 }
  if not is_refused { @bundles.retain(each => each.name != name) }
}

fn Model.put_service(edit self, name: Str, needs: [Str]) {
  expect put_service(name, needs).status() == if needs.is_empty() { 400 } else { 204 }
  if needs.is_empty() { return }

  new = worlds.service(name, needs)
  if @services.find_where(each => each.name == name) is some(at) {
    @services[at] = new
  } else {
    @services.push(new)
  }
}

fn Model.delete_service(edit self, name: Str) {
  is_known = @services.any(each => each.name == name)
  expect coordinator().delete("/services/{name}").status() == if is_known { 204 } else { 404 }
  @services.retain(each => each.name != name)
}

fn Model.move_service(edit self, name: Str, to: Pick) {
  var order = @services.map(each => copy each.name).filter(other => other != name)
  order.insert(min(to, order.size), name)
  is_known = order.size == @services.size
  expect rank(order.map(each => each[..])).status() == if is_known { 204 } else { 409 }
  if is_known {
    @services.sort_by(each => order.find(each.name) else panic("it names them all"))
  }
}

fn Model.resize(edit self, bytes: Int) {
  fits = @old_bytes() + @size_of(@sent()) <= bytes
  expect set_capacity(bytes).status() == if fits { 204 } else { 409 }
  if fits { @capacity = bytes }
}

// The server may divide the bundles as it likes, within the rules.
fn Model.send(edit self, target_bytes: Int) {
  (turns, selected) = @plan()
  issued = issue(target_bytes)
  var ranks = List<Int>()
  for at in 0..issued.int_at("batches.size") {
    id = @batches.size + 1
    expect issued.int_at("batches.{at}") == id

    names = column(@embassy.get("/batches/{id}"), "bundles", "name").words().map(name => copy name)
    bytes = @size_of(names)
    expect names.all(name => @place(name) is :at_home)
    expect bytes <= target_bytes or names == circle_of(@bundles, names[0])

    turn = turns.find_where(
      each => each.outcome == "selected" and names.all(name => each.added.has(name))
    ) else panic("a batch isn't for one selected service")
    ranks.push(turn)
    @batches.push(Batch {
      service: turns[turn].service,
      manifest: names.map(name => Line {
        name,
        edition: @edition_of(name),
        bytes: @size_of([copy name]),
      }),
      names: copy names,
      bytes,
      status: :in_transit,
    })

    expect closure(@bundles, names).all(name => @batch_of(name) is not none)
  }

  expect ranks.is_sorted() and @sent() == selected
}

table status_after(status: Status, action: Action) -> Status? {
  :in_transit or :confirmed | :confirm => :confirmed
  :in_transit or :canceled  | :cancel  => :canceled
  :confirmed or :removed    | :remove  => :removed
  _                         | _        => none
}

fn Model.mark(edit self, id: Int, action: Action) {
  client = if action is :cancel { coordinator() } else { copy @embassy }
  next = status_after(@batches[id - 1].status, action)
  expect mark(client, id, action.name) == if next is none { 409 } else { 204 }
  status = next else return
  @batches[id - 1].status = status
  @old_copies.retain(each => each.batch_id != id or status is :confirmed)
  for edit each in @old_copies {
    if each.batch_id == id { each.place = :confirmed }
  }
}

fn Model.erase(edit self, id: Int, name: Str, even_if_current: Bool = false) {
  reply = if even_if_current { give_up(@embassy, id, name) } else { erase(@embassy, id, name) }
  batch = @batches[id - 1]
  line = batch.manifest.find_where(each => each.name == name) else {
    expect reply.status() == 404
    return
  }

  if @erasure_refusal(batch, name, even_if_current) is some(code) {
    expect reply.status() == 409 and reply.text_at("code") == code
    return
  }

  expect reply.status() == 204
  @batches[id - 1].manifest[line].is_erased = true
  @batches[id - 1].names.retain(other => other != name)
  at = @old_copies.find_where(each => each.batch_id == id and each.name == name) else return
  (was_spare, was_recoverable) = (@is_spare(@old_copies[at]), @recoverable())
  _ = @old_copies.remove(at)
  if was_spare { expect @recoverable() == was_recoverable }
}

fn Model.erasure_refusal(self, batch: Batch, name: Text, even_if_current: Bool) -> Text? {
  if batch.status is not :confirmed { return "wrong_status" }
  if not batch.names.has(name) { return none }
  if not even_if_current { return "not_old" }
  if circle_of(@bundles, name).size > 1 { "split_circle" } else { none }
}

// Few random steps would name a confirmed batch and a current edition in it.
fn Model.give_up_current(edit self, name: Str) {
  at = @batch_of(name) else return
  @mark(at + 1, :confirm)
  @erase(at + 1, name, even_if_current: true)
}

// ## Comparing

pub fn Model.compare(self) {
  @compare_lists()
  @compare_plan()
  @compare_recovery()
  @compare_stranded()

  // No circle is ever partly sent.
  for name in @sent() {
    expect circle_of(@bundles, name).all(other => @batch_of(other) == @batch_of(name))
  }
}

fn Model.describe(self, names: [Text]) -> List<Text> {
  names.map(name => "{name} {@size_of([copy name])} {@place(name)}")
}

fn Model.compare_lists(self) {
  listed = @lands.get("/bundles")
  expect lines(listed, "items", "name bytes place")
    == @describe(@bundles.map(each => copy each.name))
  for at, each in @bundles {
    expect listed.int_at("items.{at}.edition") == each.edition
    expect listed.json_at("items.{at}.refers_to")
      == json.encode(Set.of(each.refers_to).keys().sorted())
  }

  expect lines(@lands.get("/services"), "services", "rank name")
    == List.filled_by(@services.size, at => "{at + 1} {@services[at].name}")
  expect lines(@lands.get("/batches"), "items", "service status bytes")
    == @batches.map(batch => "{batch.service} {batch.status} {batch.bytes}")
  expect lines(@lands.get("/old-copies"), "copies", "name edition bytes batch_id is_spare")
    == @old_copies.map(
      each => "{each.name} {each.edition} {each.bytes} {each.batch_id} {@is_spare(each)}"
    )
}

pub fn Model.compare_manifests(self) {
  for at, batch in @batches {
    expect lines(@lands.get("/batches/{at + 1}"), "bundles", "name edition bytes is_erased")
      == batch.manifest.map(line => "{line.name} {line.edition} {line.bytes} {line.is_erased}")
  }
}

// This goes by the manifests alone, so an erasure that freed too much or too little would show.
pub fn Model.shrink_to_fit(edit self) {
  held = @batches
    .filter(batch => batch.status is :in_transit | :confirmed)
    .sum(batch => batch.manifest.filter(line => not line.is_erased).sum(line => line.bytes))
  if held > 0 { expect set_capacity(held - 1).status() == 409 }
  expect set_capacity(held).status() == 204
  @capacity = held
}

fn Model.compare_plan(self) {
  (turns, selected) = @plan()
  plan = @health.get("/plan")
  expect lines(plan, "bundles", "name bytes place") == @describe(selected)
  expect plan.int_at("selected_bytes") == @old_bytes() + @size_of(selected) <= @capacity
  expect plan.int_at("old_bytes") == @old_bytes()
  expect plan.int_at("capacity_bytes") == @capacity
  expect lines(plan, "services", "service outcome needed_bytes added_bytes free_bytes")
    == turns.map(turn => {
      (needed, added) = (@size_of(turn.needed), @size_of(turn.added))
      "{turn.service} {turn.outcome} {needed} {added} {turn.free_bytes}"
    })
}

fn Model.compare_recovery(self) {
  var standings = List<Text>()
  for each in @services {
    needed = closure(@bundles, each.needs)
    lacking = needed.count(name => @place(name) is not :confirmed)
    is_recoverable = @recoverable().has(each.name)
    standings.push("{each.name} {is_recoverable} {lacking == 0} {needed.size - lacking} {lacking}")

    detail = @embassy.get("/recovery/{each.name}")
    expect detail.text_at("is_recoverable") == "{is_recoverable}"
    expect detail.text_at("is_current") == "{lacking == 0}"
    expect lines(detail, "bundles", "name bytes place").sorted() == @describe(needed)

    sources = @restore_from(each)
    expect sources.all(source => has_all_it_needs(source, sources))
    expect sources.all(
      source => @batches[source.batch_id - 1].manifest.any(
        line => line.name == source.name and not line.is_erased
      )
    )
    expect lines(detail, "restore_from", "name edition batch_id")
      == sources.map(source => "{source.name} {source.edition} {source.batch_id}")
  }

  report = @embassy.get("/recovery")
  expect lines(report, "services", "service is_recoverable is_current confirmed lacking")
    == standings
}

fn Model.compare_stranded(self) {
  (_, selected) = @plan()
  var stranded = List<Text>()
  for name in @sent() {
    lacks = closure(@bundles, [copy name]).filter(other => @place(other) is :at_home)
    if @batch_of(name) is some(at) and not lacks.is_empty() {
      is_planned = lacks.all(other => selected.has(other))
      is_usable = @usable().any(each => each.name == name and each.edition == @edition_of(name))
      stranded.push("{name} {@size_of([copy name])} {at + 1} {is_planned} {is_usable}")
    }
  }

  report = @lands.get("/stranded")
  expect lines(report, "stranded", "name bytes batch_id is_planned is_usable") == stranded
  expect lines(report, "missing", "name bytes is_planned")
    == closure(@bundles, @sent())
      .filter(name => @place(name) is :at_home)
      .map(name => "{name} {@size_of([copy name])} {selected.has(name)}")
}
