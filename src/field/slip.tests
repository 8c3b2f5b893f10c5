import ./strip { between, stops_at }

fn repair_for(slip: Str) -> Repair {
  sheet = Sheet { stops: stops_at("a b c d"), weights: [] }
  match json.decode<Slip>(slip) {
    :shift(shift) => shift.repair(sheet)
    :reverse(reversal) => reversal.repair(sheet)
    :swap(pair) => pair.repair(sheet)
    :place(_) | :undo(_) => panic("those need weights")
  }
}

expect repair_for(`{"kind":"shift","from":"b","to":"c","by":-1}`) == :shift(between(1, 2), -1)
expect repair_for(`{"kind":"shift","from":"b","by":2}`) == :shift(between(1, 3), 2)
expect repair_for(`{"kind":"shift","from":"d","by":1}`) == :shift(between(3, 3), 1)
expect repair_for(`{"kind":"shift","from":"c","to":"b","by":1}`) fails Fault.backward_stretch
expect repair_for(`{"kind":"reverse","from":"a","to":"c"}`) == :reverse(between(0, 2))
expect repair_for(`{"kind":"reverse","from":"c","to":"a"}`) == :reverse(between(0, 2))
expect repair_for(`{"kind":"swap","plots":["d","b"]}`) == :swap(3, 1)
expect repair_for(`{"kind":"swap","plots":["d","z"]}`) fails Fault.not_a_stop("z")
