// Why a strip's runs say the same as a plain list of its periods.
part of strip

spec fn Run.says(self, column: Int, fact: Fact) -> Bool {
  @from <= column < @to and @mark.says(fact)
}

spec fn runs_say(runs: [Run], column: Int, fact: Fact) -> Bool {
  any run in runs { run.says(column, fact) }
}

// The column after a period's last.
spec fn run_end(axis: Axis, rate: Rate, period: Int) -> Int {
  max(axis.column_of(rate, period + 1), axis.column_of(rate, period) + 1)
}

proof fn columns_rise(axis: Axis, rate: Rate, earlier: Int, later: Int) {
  require earlier <= later
  claim axis.column_of(rate, earlier) <= axis.column_of(rate, later)
}

proof fn one_more_period(axis: Axis, rate: Rate, periods: [Mark], mark: Mark) {
  claim every column: Int {
    every fact: Fact {
      periods_say(axis, rate, periods + [mark], column, fact)
        == (periods_say(axis, rate, periods, column, fact)
          or (axis.puts(rate, periods.size, column) and mark.says(fact)))
    }
  }
}

// Missed periods that follow one another leave no column between them.
proof fn more_misses(axis: Axis, rate: Rate, periods: [Mark], count: Int) {
  require count > periods.size
  decreases count
  claim every column: Int {
    every fact: Fact {
      periods_say(axis, rate, missed_until(periods, count), column, fact)
        == (periods_say(axis, rate, periods, column, fact)
          or (fact is :miss
            and axis.column_of(rate, periods.size) <= column < run_end(axis, rate, count - 1)))
    }
  }

  if count - 1 > periods.size {
    more_misses(axis, rate, periods, count - 1)
    columns_rise(axis, rate, count - 2, count - 1)
  }

  columns_rise(axis, rate, periods.size, count - 1)
}
