// The most that has been earned on each outing and puzzle, which the browser keeps.
import json { Json }
import storage
import ./rules/layout { StarCount }
import ./rules/outings { Outing }
import ./rules/puzzles { Puzzle }

// The keys are the outings' names.
data Bests { tips: Map<Text, Int> = Map() }
Bests is Json

live bests = storage.slot("bests", Bests {})

pub fn best_tips_for(outing: Outing) -> Int? { @bests.value.tips.get(outing.name) }

pub fn submit_tips(outing: Outing, total: Int) {
  @bests.change(it => it.tips[outing.name] = max(it.tips.get(outing.name) else 0, total))
}

// The keys are the puzzles' names. These have a slot of their own, so a tab that was opened before
// there were puzzles can't drop them when it saves its tips.
data BestStars { stars: Map<Text, StarCount> = Map() }
BestStars is Json

live best_stars = storage.slot("stars", BestStars {})

pub fn best_stars_for(puzzle: Puzzle) -> StarCount? { @best_stars.value.stars.get(puzzle.name) }

pub fn submit_stars(puzzle: Puzzle, earned: StarCount) {
  @best_stars.change(
    it => it.stars[puzzle.name] = max(it.stars.get(puzzle.name) else earned, earned)
  )
}
