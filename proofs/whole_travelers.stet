// Lemmas that show that a rounded load balances if each of its stops adds up.
part of hyperpath

spec fn LineLoad.adds_up_at(self, stop: Int) -> Bool {
  count_in(@riding, stop) + count_in(@off, stop)
    == count_in(@riding, stop - 1) + count_in(@on, stop)
}

proof fn whole_counts_balance(sheet: LineLoad, exact: LineLoad) {
  require exact.is_balanced(), are_whole_and_near(sheet.riding, exact.riding)
  require are_whole_and_near(sheet.on, exact.on), are_whole_and_near(sheet.off, exact.off)
  require every stop in 0..sheet.on.size { sheet.adds_up_at(stop) }
  claim sheet.is_balanced()

  prove every stop in 0..sheet.on.size {
    value_at(sheet.riding, stop).plus(sheet.off[stop].value())
      == value_at(sheet.riding, stop - 1).plus(sheet.on[stop].value())
  } by {
    count_is_value(sheet.riding, exact.riding, stop)
    count_is_value(sheet.riding, exact.riding, stop - 1)
    count_is_value(sheet.on, exact.on, stop)
    count_is_value(sheet.off, exact.off, stop)
  }

  count_is_value(sheet.off, exact.off, 0)
  count_is_value(sheet.on, exact.on, sheet.riding.size)
}

proof fn count_is_value(figures: [Fraction], exact: [Fraction], at: Int) {
  require are_whole_and_near(figures, exact)
  claim value_at(figures, at) == whole(count_in(figures, at))
  claim if value_at(exact, at) == whole(0) { count_in(figures, at) == 0 }
}
