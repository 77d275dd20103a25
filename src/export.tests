import ./samples { plan_of }

test "the sequence has each move's times, and what the chambers hold afterward" {
  expect sequence(plan_of("Bo AB iA", [(1, 20, 15), (2, 100, none)])) == """
    move,from,to,start_ms,arm_wait_ms,cause,pick_ms,done_ms,wafer_wait_ms,cycle_ms,A holds,A ready_ms,B holds,B ready_ms
    start,,,,,,,,,130,W2,20,W1,15
    1,B,Out,0,5,B process,15,25,0,130,W2,20,,
    2,A,B,25,0,,35,45,15,130,,,W2,145
    3,In,A,45,65,A limit,120,130,,130,W3,150,W2,145

    """
}

test "a wafer that finished in the last cycle has a negative time" {
  expect sequence(plan_of("Bo AB iA", [(1, 5, none), (2, 7, none)])).lines()[1]
    == "start,,,,,,,,,60,W2,5,W1,-13"
}

test "a cycle that's invalid, or in which a wafer overstays, isn't exported" {
  expect sequence(plan_of("iA", [(1, 5, none)])) fails NotSafe {}
  expect sequence(plan_of("Bo AB iA", [(1, 5, 24), (2, 7, none)])) fails NotSafe {}
}

test "a name can't break a row" {
  var named = plan_of("iA Ao", [(1, 5, none)])
  named.chambers[0].name = `a,"b"`
  expect sequence(named).lines()[2].contains(`"a,""b"""`)
}
