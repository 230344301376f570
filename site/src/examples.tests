import ./rules/findings { Problem }
import ./rules/review { Review }

fn problems(example: Example) -> List<Problem> {
  Review(example.plan()).findings.map(finding => finding.problem)
}

test "every example starts in balance" {
  for example in Example.all { expect example.plan().first_rig().torque() == 0 }
}

test "each example has just the problems that it's there to show" {
  (motor, brake) = (Problem.overload(:holder(:motor)), Problem.overload(:holder(:brake)))
  expect problems(:camera_swap) == [:unsafe_pull(9), brake, motor]
  expect problems(:upright_trap) == [motor, brake]
  expect problems(each(:no_pin, :blank)) == []
}
