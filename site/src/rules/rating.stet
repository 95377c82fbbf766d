// How a week's score is judged.
import json { Json }

import ./week { MarketNumber }

// The scores that earn one, two and three stars.
pub const star_scores = [120, 200, 250]

pub fn stars_for(score: Int) -> Int { star_scores.count(needed => score >= needed) }

pub table verdict(stars: Int) -> Str {
  0    => "The monkey thanks you for your hospitality."
  1    => "A fair week, for you and for the monkey."
  2    => "A fine market. He had to work for his supper."
  else => "The talk of the town, and one very thin monkey."
}

pub data BestScores { by_market: Map<Int, Int> = Map() }
pub BestScores is Json

pub fn BestScores.record(edit self, number: MarketNumber, score: Int) {
  @by_market[number] = max(score, @by_market.get(number) else score)
}

expect [-5, 119, 120, 199, 200, 249, 250].map(score => stars_for(score)) == [0, 0, 1, 1, 2, 2, 3]
