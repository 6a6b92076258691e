// test/levels.py covers the harder levels, which take the built program's speed.
import ./model

type EasyLevel = Int where 1 <= it <= 6

test "a level follows its recipe, and the model can play its solution" (
  set: Int,
  number: EasyLevel,
) {
  Puzzle { level, solution } = generate(set, number)
  recipe = recipe_for(number)
  expect model.is_solution(level, solution) and solution.size == recipe.tilts
  expect level.seeds.count(:small) == recipe.small and level.cups.count(:small) == recipe.small
  expect level.seeds.count(:large) == recipe.large and level.cups.count(:large) == recipe.large
}

test "a set and a number choose one level" {
  expect generate(1, 3) == generate(1, 3)
  expect generate(1, 3) != generate(2, 3)
}

test "levels go on past the last recipe" {
  expect recipe_for(Int.max_value()) == recipes[recipes.size - 1]
}

test "attempts that overlap give the same level, whichever ends first" (
  set: Int,
  number: EasyLevel,
  seed: u64,
) {
  var agenda = Agenda { recipe: recipe_for(number), rng: random.stream(set, number) }
  var rng = random.new(seed), running = List<Attempt>()
  loop {
    while running.size < attempts_at_once and agenda.next() is some(attempt) {
      running.push(attempt)
    }

    if running.is_empty() { break }
    agenda.put_back(running.swap_remove(rng.below(running.size)).continued(agenda.recipe))
  }

  expect agenda.earliest_success.map(success => success.1) == generate(set, number)
}
