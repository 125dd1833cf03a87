import ./mandala

fn heights_for(totals: [Int]) -> List<Int> {
  laid = mandala.lay()
  heights(totals.map(total => Picture { place: :traveling, spots: [], grains: laid[..total] }))
}

test "a picture needs 100 grains for a turn, and the last turn lays all that are left" {
  expect heights_for([100, 100, 100]) == [1, 2, 3]
  expect heights_for([100, 99, 100, 0, 101]) == [1, 3, 5]
  expect heights_for([100, 100, 99, 99]) == [1, 4]
  expect heights_for([12_800, 0, 0]) == [3]
  expect heights_for([99, 99]).is_empty() and heights_for([]).is_empty()
}
