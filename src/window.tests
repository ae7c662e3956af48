import ./fixtures { grid_of, line_of, second }
import ./pig { Pig }

// Makes a trial for each second. The flow stops in the seconds that aren't marked with a +.
fn trials_like(marks: Str) -> List<Trial> {
  (line, flows) = (line_of([0, 0]), [1_000_000, 0])
  grids = flows.map(flow => grid_of([[flow, flow], [flow, flow]], 1000 * second))
  List.filled_by(marks.size, i => {
    trial.run(
      Pig { launch: i * second },
      [],
      1000,
      line,
      grids[if marks[i] == '+' { 0 } else { 1 }],
    )
  })
}

fn chosen_from(marks: Str) -> Int? { choose(find_all(trials_like(marks), [])) }

test "a window runs from its first clear launch to its last" {
  expect find_all(trials_like("+..+++.++"), [])
      .map(found => (found.opens / second, found.closes / second))
    == [(0, 0), (3, 5), (7, 8)]
  expect find_all(trials_like("..."), []) == []
}

test chosen_from {
  "..."       => none
  "+"         => 0
  ".+++"      => 2
  ".++++"     => 2
  "++.+++.+"  => 4
  "+++.+++"   => 1
  "+.++.++.+" => 2
}
