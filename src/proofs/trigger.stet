// What a trigger's few fields say of the samples that it has counted.
part of trigger

spec fn Trigger.knows_arming(self) -> Bool {
  counted = @met + @unmet
  sample = @armed_by else return @row is none and every at in 0..counted { @is_met_at(at) }
  last = counted - @met_since_armed - 1
  @samples.get(last) == sample
    and not @is_met_at(last)
    and every at in last + 1..counted { @is_met_at(at) }
}

// The row ends with the last sample that was counted, and goes back as far as it can.
spec fn Trigger.knows_row(self) -> Bool {
  row = @row else return @met_since_armed == 0
  first = @met + @unmet - row.length
  last = @met + @unmet - @met_since_armed - 1
  1 <= row.length <= min(@hold, @met_since_armed)
    and @has_row(first, row.length)
    and (first == last + 1 or @period_of(first - 1) + 1 != @period_of(first))
    and @samples.get(first)?.tick == row.start
    and @armed_by == row.armed_by
    and row.missed == @period_of(first) - @period_of(last) - (first - last)
}
