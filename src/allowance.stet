// A lab's allowance for miscalls: the share of a sample's results that may be mistaken.
pub type Percent = Int where 1 <= it <= 100

pub data Allowance { percent: Percent }

// Rounds down, but never to 0, or one mistaken result could contradict a true label.
pub fn Allowance.tolerance_for(self, result_count: Size) -> Size {
  claim result >= 1
  claim every conflicts: Size {
    (conflicts <= result) == (conflicts <= 1 or conflicts * 100 <= @percent * result_count)
  }

  max(@percent * result_count / 100, 1)
}

expect Allowance { percent: 2 }.tolerance_for(150) == 3
expect Allowance { percent: 2 }.tolerance_for(149) == 2
expect Allowance { percent: 2 }.tolerance_for(each(0, 1, 49, 50, 99)) == 1
