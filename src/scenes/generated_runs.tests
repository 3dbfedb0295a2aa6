// Generated runs of results, rulings and withdrawals, on brackets of any shape.
import random
import /src/bracket { Side }
import /src/main { with_server }
import /src/ripple { Action, Remedy }
import /src/samples {
  Pick, double_elimination, four_teams, picked_plan, plan_of, random_pick, random_shape, semifinals,
}
import ./helpers/people { add_person }
import ./helpers/runner { Step, Twist, expect_run_agrees }

with main

type Steps = List<Step> where it.size <= 16
type Shape = List<(Pick, Pick)> where it.size <= 7

test "any run of results, rulings and withdrawals leaves the board that each preview showed" (
  shape: Shape,
  is_drawn_backward: Bool,
  steps: Steps,
) {
  set_time_limit(5m)
  var drawn = picked_plan(shape)
  if is_drawn_backward { drawn.matches.reverse() }
  with_server(() => {
    _ = expect_run_agrees(add_person("ann", :organizer), drawn, steps)
  })
}

fn random_step(edit rng: random.Rng) -> Step {
  remedy: Remedy = if rng.below(4) == 0 { :replay } else { :award_to_loser }
  match rng.below(15) {
    0 => :appeal(remedy)
    1 | 2 => :ruling(random_pick(edit rng), remedy)
    3 | 4 => :earliest_result(random_pick(edit rng), Side.all[rng.below(2)])
    5 | 6 => :late_result(rng.below(8), random_pick(edit rng), Side.all[rng.below(2)], :its_board)
    7 => :late_result(
      0,
      random_pick(edit rng),
      :a,
      if rng.below(2) == 0 { :nothing } else { :next_board },
    )
    else => :result(random_pick(edit rng), Side.all[rng.below(2)])
  }
}

fn random_step_or_withdrawal(edit rng: random.Rng) -> Step {
  if rng.below(4) > 0 { return random_step(edit rng) }
  :withdrawal(random_pick(edit rng), Action.all[rng.below(2)])
}

fn random_step_or_late_ruling(edit rng: random.Rng) -> Step {
  match rng.below(12) {
    0 => :withdrawal(random_pick(edit rng), Action.all[rng.below(2)])
    1..=5 => :late_ruling(1 + rng.below(3), random_pick(edit rng), Remedy.all[rng.below(2)])
    else => :result(random_pick(edit rng), Side.all[rng.below(2)])
  }
}

// Two teams leave, so that a result can hand out places by forfeits just before a late ruling.
fn steps_of_a_walkout(edit rng: random.Rng) -> List<Step> {
  var steps: List<Step> = [:result(random_pick(edit rng), :a)]
  for _ in 0..2 { steps.push(:withdrawal(random_pick(edit rng), :withdraw)) }
  for _ in 0..3 {
    steps.push(:result(random_pick(edit rng), Side.all[rng.below(2)]))
    for remedy in Remedy.all { steps.push(:late_ruling(1, random_pick(edit rng), remedy)) }
  }

  steps
}

// Generated runs are mostly short. These share one database, and their codes and teams' names too.
// Nobody is withdrawn in the first third of them. The last third has late rulings, and four more
// opening matches, so that there are results elsewhere. Some short walkouts follow them.
test "long runs leave the board that each preview showed, and between them have every twist" {
  set_time_limit(5m)
  with_server(() => {
    ann = add_person("ann", :organizer)
    var rng = random.new(1), twists = Set<Twist>()
    for round in 0..36 {
      openers = List<(Pick, Pick)>.filled(if round < 24 { 0 } else { 4 }, (0, 0))
      picks = random_shape(edit rng, 3 + rng.below(6))
      var drawn = picked_plan(openers + picks)
      rng.shuffle(edit drawn.matches)
      steps = List.filled_by(45, _ => match round / 12 {
        0 => random_step(edit rng)
        1 => random_step_or_withdrawal(edit rng)
        else => random_step_or_late_ruling(edit rng)
      })

      twists.add_all(expect_run_agrees(ann, drawn, steps))
    }

    for _ in 0..12 {
      for drawn in [semifinals(), plan_of(four_teams, double_elimination)] {
        twists.add_all(expect_run_agrees(ann, drawn, steps_of_a_walkout(edit rng)))
      }
    }

    expect Twist.all.filter(twist => not twists.has(twist)) == []
  })
}
