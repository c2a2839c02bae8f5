// Sums up a pair's three costs in a word.

part of depends

// A choice is close if its cost is at most the margin. One that's ruled out never is.
pub type Verdict =
  // This direction is close, and nothing else.
  | firm_arrow(Link)
  // Both directions are close, and apart isn't.
  | either_way
  // Apart is close, and so is at least one direction: a weak link, or a near miss.
  | doubtful
  // Only apart is close.
  | firmly_apart

pub Verdict is Shown {
  fn text(self) -> Text {
    match self {
      :firm_arrow(link) => "firm arrow {link}"
      :either_way => "either way"
      :doubtful => "doubtful"
      :firmly_apart => "firmly apart"
    }
  }
}

pub data InvalidMargin { margin: F64 }

pub InvalidMargin is Shown {
  fn text(self) -> Text { "the margin has to be at least 0, and not {@margin}" }
}

// It fails if the margin is negative or not a number.
pub fn Pair.verdict(self, margin: F64 = 3.0) -> Verdict fails InvalidMargin {
  claim succeeds == (margin >= 0.0)

  // No link is called firm while reversing it, or doing without, would cost no more than the
  // margin.
  claim if succeeds and result is :firm_arrow(link) {
    not @apart.is_close(margin)
      and if @first_to_second.is_close(margin) {
        link == Link { from: @first, to: @second } and not @second_to_first.is_close(margin)
      } else {
        link == Link { from: @second, to: @first } and @second_to_first.is_close(margin)
      }
  }

  if margin < 0.0 or margin.is_nan() { fail InvalidMargin { margin } }

  forward = @first_to_second.is_close(margin)
  backward = @second_to_first.is_close(margin)
  match (forward, backward, @apart.is_close(margin)) {
    (true, false, false) => :firm_arrow(Link { from: @first, to: @second })
    (false, true, false) => :firm_arrow(Link { from: @second, to: @first })
    (true, true, false) => :either_way
    (true, _, true) | (_, true, true) => :doubtful
    (false, false, true) => :firmly_apart
    (false, false, false) => panic("the network's own choice costs 0")
  }
}

fn Cost.is_close(self, margin: F64) -> Bool { self is :loss(amount) and amount <= margin }
