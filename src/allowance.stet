// A lab's allowance for miscalls: the share of a sample's results that may be mistaken.
pub type Percent = Int where 1 <= it <= 100

pub data Allowance { percent: Percent }

pub Allowance is Shown {
  fn text(self) -> Text { "{@percent}%" }
}

// The percent sign is required, so that nobody takes it for a count.
pub Allowance is FromText {
  misfit = "must be a whole percentage from 1% to 100%, such as 2%"

  fn read(text: Str) -> Allowance? {
    digits = try text.strip_suffix("%")
    Allowance { percent: try Percent.of(try digits.parse_digits(10)) }
  }
}

// Rounds down, but never to 0, or one mistaken result could contradict a true label.
pub fn Allowance.tolerance_for(self, result_count: Size) -> Size {
  claim result >= 1
  claim every conflicts: Size {
    (conflicts <= result) == (conflicts <= 1 or conflicts * 100 <= @percent * result_count)
  }

  max(@percent * result_count / 100, 1)
}

pub proof fn tolerance_grows(low: Allowance, high: Allowance, result_count: Size) {
  require low.percent <= high.percent

  claim low.tolerance_for(result_count) <= high.tolerance_for(result_count)
}

expect Allowance { percent: 2 }.tolerance_for(150) == 3
expect Allowance { percent: 2 }.tolerance_for(149) == 2
expect Allowance { percent: 2 }.tolerance_for(each(0, 1, 49, 50, 99)) == 1

test "every percentage is read as it's written" {
  percent = each(1..=100)
  expect Allowance.read("{percent}%") == Allowance { percent }
}
