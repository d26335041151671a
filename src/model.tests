// Takes generated steps on the server and on a plain model of it, and compares the two.
import server/scenarios { TestClient }
import ./catalog { NamedBundle, Place }
import ./scene {
  add_account, column, coordinator, issue, manifest, mark, put_service, register, set_capacity,
}
import ./worlds { Letter, Letters, Small, bundle, closure }

pub type Pick = Int where 0 <= it <= 3

pub type Step =
  | put_bundle(Letter, Small, Letters)
  | delete_bundle(Letter)
  | put_needs(Bool, Letter)
  | resize(Small)
  | send(Small)
  | confirm(Pick)
  | end(Pick)

pub type Steps = List<Step> where it.size <= 14

data Batch { names: List<Text>, place: Place }

pub type Model {
  health: TestClient,
  embassy: TestClient,
  capacity: Int = 0,
  bundles: List<NamedBundle> = [],
  services: Map<Text, Text> = Map(),  // Each needs one bundle, and they're in order of rank.
  batches: List<Batch> = [],
}

// It begins with batches under way, which few random steps would reach.
pub fn Model.start() -> Model {
  var model = Model {
    health: add_account("health", "ministry"),
    embassy: add_account("embassy", "custodian"),
  }

  first: List<Step> = [
    :put_bundle(:a, 2, [:b]),
    :put_bundle(:b, 3, [:c]),
    :put_bundle(:c, 1, [:b, :d]),
    :put_bundle(:d, 4, []),
    :put_bundle(:e, 5, [:d]),
    :put_needs(true, :a),
    :put_needs(false, :e),
    :resize(4),
    :send(3),
    :confirm(0),
    :confirm(2),
  ]

  for step in first { model.take_step(step) }
  model
}

fn Model.place(self, name: Str) -> Place {
  @batches.last_where(batch => batch.names.has(name))?.place else :at_home
}

fn Model.sent(self) -> List<Text> {
  @bundles.map(each => copy each.name).filter(name => @place(name) is not :at_home)
}

fn Model.size_of(self, names: [Text]) -> Int {
  @bundles.filter(each => names.has(each.name)).sum(each => each.bytes)
}

fn Model.reach(self, name: Text) -> List<Text> { closure(@bundles, [copy name]) }

fn Model.selected(self) -> List<Text> {
  var kept = @sent()
  for _, need in @services {
    wider = kept + @reach(need).filter(name => not kept.has(name))
    is_known = wider.all(name => @bundles.any(each => each.name == name))
    if is_known and @size_of(wider) <= @capacity { kept = wider }
  }

  kept.sorted()
}

pub fn Model.take_step(edit self, step: Step) {
  match step {
    :put_bundle(letter, bytes, letters) => {
      refers_to = Letter.all.filter(each => letters.has(each)).map(each => each.name)
      new = bundle(letter.name, bytes, refers_to)
      is_refused = @bundles.any(
        was => was.name == new.name
          and ((was.bytes != bytes and @sent().has(new.name))
            or (was.refers_to != new.refers_to and closure(@bundles, @sent()).has(new.name)))
      )

      expect register(@health, new.name, bytes, refers_to).status()
        == if is_refused { 409 } else { 204 }
      if not is_refused {
        @bundles = @bundles.filter(each => each.name != new.name) + [new]
      }
    }
    :delete_bundle(letter) => {
      is_known = @bundles.any(each => each.name == letter.name)
      is_refused = closure(@bundles, @sent()).has(letter.name)
      status = @health.delete("/bundles/health/{letter.name}").status()
      expect status == if is_refused { 409 } else if is_known { 204 } else { 404 }
      if not is_refused { @bundles.retain(each => each.name != letter.name) }
    }
    :put_needs(is_first, letter) => {
      name = if is_first { "first" } else { "second" }
      expect put_service(name, [letter.name]).status() == 204
      @services[name] = letter.name
    }
    :resize(third) => {
      fits = @size_of(@sent()) <= third * 3
      expect set_capacity(third * 3).status() == if fits { 204 } else { 409 }
      if fits { @capacity = third * 3 }
    }
    :send(target) => @send(target + 1)
    :confirm(back) => {
      at = max(@batches.size - 1 - back, 0)
      is_live = @batches[at].place is not :at_home
      expect mark(@embassy, at + 1, "confirm") == if is_live { 204 } else { 409 }
      if is_live { @batches[at].place = :confirmed }
    }
    :end(back) => {
      at = max(@batches.size - 1 - back, 0)
      if @batches[at].place is :in_transit { expect mark(coordinator(), at + 1, "cancel") == 204 }
      if @batches[at].place is :confirmed { expect mark(@embassy, at + 1, "remove") == 204 }
      @batches[at].place = :at_home
    }
  }
}

fn Model.send(edit self, target_bytes: Int) {
  selected = @selected()
  for _ in 0..issue(target_bytes).int_at("batches.size") {
    names = manifest(@batches.size + 1).words().map(name => copy name)
    expect names.all(name => @place(name) is :at_home)
    @batches.push(Batch { names: copy names, place: :in_transit })

    for name in names {
      expect @reach(name).all(other => @place(other) is not :at_home)
      expect @reach(name).all(other => names.has(other) or not @reach(other).has(name))
    }
  }

  expect @sent().sorted() == selected
}

pub fn Model.compare(self) {
  plan = @health.get("/plan")
  expect column(plan, "bundles", "name").replace("health/", "") == @selected().join(" ")
  expect plan.int_at("selected_bytes") == @size_of(@selected()) <= @capacity

  verdicts = @services.map((_, need) => "{@reach(need).all(name => @place(name) is :confirmed)}")
  expect column(@health.get("/recovery"), "services", "is_recoverable") == verdicts.join(" ")
}
