import server/scenarios { TestClient, day, wait }
import ./climbs { Level }
import ./gym {
  advice, fall, log_in, new_climber, returning_climbers, set_climb, tally, top, top_percent,
  with_server,
}

with scenarios

test "a flagged move waits for her warm-up and the end of easing, even on her project" {
  with_server(() => {
    (ann, bo, head) = (new_climber("ann", 500), new_climber("bo", 500), log_in("head"))
    ladder = set_climb(head, "Ladder", :slab, [100; 12])
    sandbag = set_climb(head, "Sandbag", :crimp, [300; 4])
    expect gym.mark_sore(bo, "crimp", 1).status() == 200
    others = returning_climbers(head, 3, 500, topped: ladder)
    expect advice(ann) == "climb warm_up Sandbag" and top_percent(ann) == 96

    for other in others { _ = fall(other, sandbag, 1) }
    expect tally(head, sandbag) == (3, 3, true)
    expect advice(ann) == "climb warm_up Ladder" and top_percent(ann) == 97
    expect gym.name_project(ann, sandbag).status() == 200
    expect advice(ann) == "climb warm_up Ladder" and top_percent(ann) == 97

    for climber in [ann, bo] { _ = top(climber, ladder, 12) }
    wait(5m)
    expect advice(ann) == "climb project Sandbag" and top_percent(ann) == 96
    expect advice(bo) == "climb challenge Ladder" and top_percent(bo) == 97
    expect gym.name_project(bo, sandbag).status() == 200
    expect advice(bo) == "climb challenge Ladder" and top_percent(bo) == 97
  })
}

test "a flagged move of 100 is still a warm-up" {
  with_server(() => {
    head = log_in("head")
    ladder = set_climb(head, "Ladder", :slab, [100; 12])
    rail = set_climb(head, "Rail", :crimp, [300])
    for other in returning_climbers(head, 3, 500, topped: rail) { _ = fall(other, ladder, 1) }
    expect tally(head, ladder) == (3, 3, true)
    ann = new_climber("ann", 500)
    expect advice(ann) == "climb warm_up Ladder" and top_percent(ann) == 97
  })
}

test "the fall that flags a move gets her no cold retry, and it's a warm-up again once it's cleared" {
  with_server(() => {
    (ann, head) = (new_climber("ann", 500), log_in("head"))
    ladder = set_climb(head, "Ladder", :slab, [100; 12])
    sandbag = set_climb(head, "Sandbag", :crimp, [300; 4])
    others = returning_climbers(head, 20, 500, topped: ladder)
    offers = others[..3].map(other => fall(other, sandbag, 1).text_at("next.climb.name"))
    expect offers == ["Sandbag", "Sandbag", "Ladder"]

    for other in others[3..19] { _ = top(other, sandbag, 4) }
    expect tally(head, sandbag) == (19, 3, true)
    expect advice(ann) == "climb warm_up Ladder" and top_percent(ann) == 97
    _ = top(others[19], sandbag, 4)
    expect tally(head, sandbag) == (20, 3, false)
    expect advice(ann) == "climb warm_up Sandbag" and top_percent(ann) == 96
  })
}

// Ten minutes ago, Ann slipped off Long, which has this many crimps of 420. The scene is also given
// the ids of the other two climbs.
fn after_slip_off_long(moves: Size, reached: Int, scene: fn(TestClient, [Text])) {
  with_server(() => {
    (ann, head) = (new_climber("ann", 500), log_in("head"))
    ladder = set_climb(head, "Ladder", :slab, [100; 12])
    long = set_climb(head, "Long", :crimp, List.filled(moves, Level(420)))
    bulge = set_climb(head, "Bulge", :overhang, [470])
    _ = top(ann, ladder, 12)
    wait(5m)
    expect fall(ann, long, reached).text_at("fall.cause") == "slip"
    wait(10m)
    scene(ann, [ladder, bulge])
  })
}

test "after a slip, a climb that she has almost no chance on comes last" {
  after_slip_off_long(20, reached: 12, (ann, others) => {
    expect advice(ann) == "climb challenge Bulge" and top_percent(ann) == 66
    for id in others { _ = gym.pass_on(ann, id, "busy") }
    expect advice(ann) == "retry only_option Long" and top_percent(ann) == 3
  })
}

test "a second chance needs a top_percent of 10" {
  after_slip_off_long(13, reached: 8, (ann, _) => {
    expect advice(ann) == "retry second_chance Long" and top_percent(ann) == 10
  })
}

test "one more move takes her second chance away" {
  after_slip_off_long(14, reached: 8, (ann, _) => expect advice(ann) == "climb challenge Bulge")
}

test "practice needs a move that's less than 150 below her, and a top_percent of 25" {
  (difficulty, reason, percent) = each(
    (Level(341), "challenge", 97),
    (Level(342), "practice", 97),
    (Level(533), "practice", 25),
    (Level(534), "challenge", 24),
  )

  with_server(() => {
    (ann, head) = (new_climber("ann", 500), log_in("head"))
    ladder = set_climb(head, "Ladder", :slab, [100; 12])
    crux = set_climb(head, "Crux", :crimp, [600])
    _ = top(ann, ladder, 12)
    wait(5m)
    expect fall(ann, crux, 1).text_at("fall.cause") == "technique"
    expect ann.get("/me/profile").int_at("abilities.crimp") == 491

    wait(5m)
    _ = set_climb(head, "Drill", :crimp, [difficulty])
    expect advice(ann) == "climb {reason} Drill" and top_percent(ann) == percent
  })
}
