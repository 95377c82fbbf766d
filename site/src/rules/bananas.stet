// The week's bananas. They all arrive on Monday, and only this file can sell or steal one.

pub const crop = 300

pub type Count = Int where 0 <= it <= crop

pub type Bananas {
  pub readonly sold: Count,
  pub readonly stolen: Count,
  pub readonly on_display: Count,
}
  claim @sold + @stolen + @on_display == 300

pub fn Bananas.new() -> Bananas { Bananas { sold: 0, stolen: 0, on_display: crop } }

// Returns how many were sold, which is fewer than were wanted if the stand runs out.
pub fn Bananas.sell(edit self, wanted: Size) -> Count {
  claim result == min(wanted, old @on_display)
  claim @sold == old @sold + result and @stolen == old @stolen

  count = min(wanted, @on_display)
  @on_display -= count
  @sold += count
  count
}

pub fn Bananas.steal(edit self, wanted: Size) -> Count {
  claim result == min(wanted, old @on_display)
  claim @stolen == old @stolen + result and @sold == old @sold

  count = min(wanted, @on_display)
  @on_display -= count
  @stolen += count
  count
}

pub fn Bananas.score(self) -> Int { @sold - @stolen }

test "nobody gets more bananas than are on display" {
  var bananas = Bananas()
  expect bananas.sell(250) == 250 and bananas.steal(20) == 20
  expect (bananas.on_display, bananas.score()) == (30, 230)
  expect bananas.steal(31) == 30 and bananas.sell(1) == 0
}
