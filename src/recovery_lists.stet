// What has to be lifted, and what has to be checked, before a cable can be recovered.
part of pile

// Whether one cable pins another down, directly or through others.
pub spec fn Pile.pins(self, upper: Size, lower: Size) -> Bool {
  decreases upper

  @lies_on(upper, lower)
    or any between in 0..upper { @lies_on(upper, between) and @pins(between, lower) }
}

// Returns the cables that have to be lifted before this one, in the order to lift them.
pub fn Pile.recovery_list(self, turn: Size) -> List<Size> {
  require turn < @beneath.size

  // **It has every cable that pins this one down,** and no other, uppermost first.
  claim every other in result { turn < other < @beneath.size }
  claim every other in 0..@beneath.size { result.has(other) == @pins(other, turn) }
  claim every i in 0..result.size {
    every j in 0..i { result[j] > result[i] }
  }

  // Nobody pulls on a cable while another is still lying on it.
  claim every upper in 0..@beneath.size {
    every i in 0..result.size {
      if @lies_on(upper, result[i]) { result[..i].has(upper) }
    }
  }

  claim every upper in 0..@beneath.size {
    if @lies_on(upper, turn) { result.has(upper) }
  }

  // A cable lies only on earlier ones, so one pass in laying order settles them all.
  var is_pinning = List.filled(@beneath.size, false)
  for upper, crossings in @beneath {
    invariant every done in 0..upper { is_pinning[done] == @pins(done, turn) }
    invariant every other in 0..is_pinning.size {
      if is_pinning[other] { turn < other }
    }

    is_pinning[upper] =
      crossings.any(crossing => crossing.lower == turn or is_pinning[crossing.lower])
  }

  var list = List<Size>()
  for other in reverse 0..is_pinning.size {
    if is_pinning[other] { list.push(other) }
  }

  list
}

spec fn Pile.needs_checking(self, other: Size, turn: Size) -> Bool {
  not @pins(other, turn) and any missed in 0..other {
    @passes_near(other, missed) and (missed == turn or @pins(missed, turn))
  }
}

// Returns the cables that may turn out to be in the way of recovering this one.
pub fn Pile.check_list(self, turn: Size) -> List<Size> {
  require turn < @beneath.size

  // **It has every cable that nearly misses one that's to be lifted,** unless that's to be lifted
  // too, and no other, latest first.
  claim every other in result { turn < other < @beside.size }
  claim every other in 0..@beside.size { result.has(other) == @needs_checking(other, turn) }
  claim every i in 0..result.size {
    every j in 0..i { result[j] > result[i] }
  }

  to_lift = @recovery_list(turn)
  var list = List<Size>()
  for other in reverse turn + 1..@beside.size {
    invariant every listed in list { other <= listed < @beside.size }
    invariant every done in other..@beside.size { list.has(done) == @needs_checking(done, turn) }

    if @beside[other].any(miss => miss.earlier == turn or to_lift.has(miss.earlier))
        and not to_lift.has(other) {
      list.push(other)
    }
  }

  list
}

// A cable's recovery list and its check list.
pub data Obstacles { lift: List<Size>, check: List<Size> }

pub fn Pile.obstacles(self, turn: Size) -> Obstacles {
  require turn < @beneath.size

  Obstacles { lift: @recovery_list(turn), check: @check_list(turn) }
}

pub fn Obstacles.is_empty(self) -> Bool { @lift.is_empty() and @check.is_empty() }

// Returns the *lift-now* and *check-now* lists, which are as if only the laid cables existed. Those
// all come before the planned ones, so none of them is in a list because of a planned cable.
pub fn Obstacles.now(self, plan: Plan) -> Obstacles {
  Obstacles { lift: only_laid(plan, @lift), check: only_laid(plan, @check) }
}

fn only_laid(plan: Plan, turns: [Size]) -> List<Size> {
  claim every turn in result { turn < plan.anchors.size }
  claim every turn in 0..plan.anchors.size {
    result.has(turn) == (turns.has(turn) and plan.is_laid(turn))
  }

  claim if is_latest_first(turns) { is_latest_first(result) }

  end = plan.laid_count()
  turns.filter(turn => turn < end)
}

spec fn is_latest_first(turns: [Size]) -> Bool {
  every i in 0..turns.size {
    every j in 0..i { turns[j] > turns[i] }
  }
}
