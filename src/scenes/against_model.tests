// Takes the same steps on the server and on the plain model in src/model.tests.
import ../main { with_server }
import ../model { Model, Step, Steps }

with main

fn compare_with_model(steps: [Step]) {
  with_server(() => {
    var plain = Model.start()
    for step in steps {
      plain.take_step(step)
      plain.compare()
    }

    plain.compare_manifests()
    plain.shrink_to_fit()
  })
}

test "the server agrees with a plain model" (steps: Steps) {
  set_time_limit(5m)

  // Whatever the steps did, all that's complete can still be sent.
  compare_with_model(steps + [:resize(9), :send(3)])
}

test "the model agrees when services compete, change ranks and are deleted" {
  compare_with_model([
    :put_bundle(:f, 4, [:c]),
    :put_service(:land, [:f, :a]),
    :resize(5),
    :move_service(:land, 0),
    :send(9),
    :move_service(:births, 0),
    :delete_service(:land),
    :mark(0, :cancel),
    :put_service(:land, [:e, :f]),
    :move_service(:births, 2),
    :put_service(:tax, [:a, :e, :f]),
    :resize(9),
    :send(9),
    :delete_service(:tax),
  ])
}

test "the model agrees when a sent bundle leads through several that are back at home" {
  compare_with_model([
    :mark(1, :cancel),
    :mark(2, :remove),
    :put_bundle(:c, 4, [:a]),
    :delete_bundle(:c),
    :put_bundle(:c, 0, []),
    :delete_service(:tax),
    :send(0),
  ])
}

test "the model agrees when references are added to bundles abroad and back at home" {
  compare_with_model([
    :add_references(:c, [:f]),
    :put_bundle(:f, 1, []),
    :add_references(:c, [:f, :c]),
    :add_references(:f, [:a]),
    :add_references(:b, [:e]),
    :mark(2, :remove),
    :add_references(:f, [:e]),
    :resize(9),
    :send(0),
  ])
}

test "the model agrees when editions pile up, are corrected, lost and erased" {
  compare_with_model([
    :mark(1, :confirm),
    :refresh(:c),
    :refresh(:b),
    :publish(:c, 1, [:a]),
    :put_bundle(:f, 1, []),
    :add_references(:e, [:f]),
    :refresh(:f),
    :refresh(:d),
    :erase_old(1),
    :mark(0, :remove),
    :delete_bundle(:a),
    :publish(:c, 0, []),
    :send(0),
    :erase(0, :a),
    :erase_old(0),
    :delete_bundle(:a),
    :put_bundle(:a, 2, [:b]),
    :refresh(:c),
  ])
}

test "the model agrees when deposits are given up, corrected, sent again and lost" {
  compare_with_model([
    :delete_service(:births),
    :give_up_current(:b),
    :give_up_current(:c),
    :add_references(:c, [:a]),
    :delete_bundle(:c),
    :put_bundle(:c, 0, [:c]),
    :send(9),
    :give_up(3, :c),
    :give_up_current(:c),
    :refresh(:c),

    // This opens the circle, so only an old copy leads back to the member that's given up.
    :publish(:b, 3, []),
    :give_up_current(:d),
    :give_up(3, :b),
    :mark(3, :remove),
    :give_up_current(:a),
    :publish(:a, 1, [:b]),
    :delete_bundle(:a),
    :put_bundle(:a, 2, [:d]),
    :send(9),
  ])
}
