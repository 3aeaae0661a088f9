import ./fixtures { crimp }

test "the chance of a hold follows a logistic curve, and is never certain either way" {
  for margin in -4_000..=4_000 {
    exact = 1_000.0 / (1.0 + (F64(-margin) / 40.0).exp())
    expect (F64(hold_chance(margin)) - exact).abs() < 6.0
    expect 0 < hold_chance(margin) <= hold_chance(margin + 1) < certain
  }
}

test "a style that she hasn't tried is at her starting level" {
  var skills = Skills(400)
  skills.learn_from_hold(crimp(400), Skills(400))
  expect skills.of(:crimp).ability == 460
  expect skills.of(:slab).ability == 400
}

test "a result that was expected teaches almost nothing" {
  var skills = Skills(400)
  skills.learn_from_hold(crimp(100), Skills(400))
  skills.learn_from_fall(crimp(900), hold_chance(-500))
  expect skills.of(:crimp).ability == 400
}

test "each fall makes the estimate steadier, but it never stops moving" {
  var skills = Skills(1_000), drops = List<Int>()
  for _ in 0..9 {
    before = skills.of(:crimp).ability
    skills.learn_from_fall(crimp(0), certain)
    drops.push(before - skills.of(:crimp).ability)
  }

  expect drops == [120, 105, 90, 75, 60, 45, 30, 30, 30]
}

test "a slip costs what another fall would or 30 points, whichever is less, and counts as a fall" {
  for (skill, chance, ability) in [
    (Skill { ability: 600 }, 998, 570),
    (Skill { ability: 600, falls: 5 }, 750, 570),
    (Skill { ability: 600, falls: 5 }, 640, 571),
    (Skill { ability: 600, falls: 6 }, 800, 576),
    (Skill { ability: 20 }, 998, 0),
  ] {
    var skills = Skills(400)
    skills.learned[:crimp] = skill
    skills.learn_from_slip(crimp(0), chance)
    expect skills.of(:crimp) == Skill { ability, falls: skill.falls + 1 }
  }
}

test "an ability stays on the scale" {
  var strong = Skills(2_000), weak = Skills(0)
  strong.learn_from_hold(crimp(2_000), Skills(2_000))
  weak.learn_from_fall(crimp(0), 500)
  expect strong.of(:crimp).ability == 2_000 and weak.of(:crimp).ability == 0
}
