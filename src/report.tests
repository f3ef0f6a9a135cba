import ./samples { barge, line, tugs_of }

fn placements_of(sample: Job) -> Text { placements(sample, plan.make(sample)) }

test "what's left unbalanced is named, with the way it moves the ship" {
  expect placements_of(barge([line(50.0, 90, 90, 24.99)], tugs_of([100]))) == """
    NOT HELD. Left unbalanced: 35.0 t to port, 1250 t·m bow to starboard.
    These orders come closest.

    Tug  Station     Work  Heading   Force  Of pull  Of rating
    T1   Line at 50  pull     090°  24.9 t      25%       100%

    """
}

test "a shortfall too small to print is still reported" {
  expect placements_of(barge([line(0.0)], tugs_of([59.99])))
    .starts_with("NOT HELD. Left unbalanced: less than 0.1 t.")
}
