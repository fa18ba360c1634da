import ./fairness { expect_fits_row, expect_well_laid_out }

test "from any seed, a layout soon comes, and it's what was ordered" (grade: Grade, seed: u32) {
  var rng = random.new(seed)
  order = Order.drawn(grade, edit rng)
  for _ in 0..500 {
    cliff = propose(order, edit rng) else continue
    expect (cliff.depth, cliff.nests.size, cliff.spurs.size, cliff.anchors.size)
      == (order.depth, order.nests, order.spurs, order.anchors)
    expect_fits_row(cliff, grade.first / 1000)
    expect_well_laid_out(cliff)
    return
  }

  panic("no layout came")
}
