// Scores each field's possible sets of parents, and discards those that a smaller set beats.

part additions, scorer, proofs/adding, proofs/discarding, proofs/pruning

import ./columns { Columns }
import ./exact { Sample, Scoring, combinations, log, logs_rise_to }
import ./field_set { Field, FieldCount, FieldSet }
import ./likelihood { Family, Likelihoods }
import ./score { Score }
import ./settings { ParentRule }

// The gain is how much better the field scores with these parents than with just its required ones.
// Unlike the score itself, it stays small however large a table the required parents make.
pub data Candidate { parents: FieldSet, gain: Score }

// Returns each field's candidates, best first. `price` is the penalty for each free parameter.
internal fn shortlists(
  columns: Columns,
  rules: [ParentRule],
  price: Score,
) -> List<List<Candidate>> {
  spec scoring = Scoring { sample: columns.sample, price }

  proved require rules.size == columns.fields.size
  proved require every rule in rules { rule.is_valid(rules.size) }
  proved require price >= 0 and columns.weights.size > 0
  claim result.size == rules.size
  claim every child, own in result { is_shortlist(own, child, rules[child], scoring) }
  claim if logs_rise_to(columns.weights.sum()) {
    every child, own in result { loses_nothing(own, child, rules[child], scoring) }
  }

  scorer = Scorer.measure(columns, rules.map(rule => [rule].list()), price)
  List.filled_by(rules.size, child => shortlist(scorer, child, rules[child]))
}

// The candidates are allowed, rightly scored, best first, and better than all their subsets.
pub spec fn is_shortlist(own: [Candidate], child: Int, rule: ParentRule, scoring: Scoring) -> Bool {
  is_ranked(own) and every candidate in own {
    rule.allows(candidate.parents)
      and candidate.gain == gain(child, candidate.parents, rule, scoring)
      and beats_its_subsets(child, candidate.parents, rule, scoring)
  }
}

pub spec fn is_ranked(own: [Candidate]) -> Bool {
  every j in 0..own.size {
    own[j].gain >= 0 and every i in 0..j { own[i].gain >= own[j].gain }
  }
}

pub spec fn gain(child: Int, parents: FieldSet, rule: ParentRule, scoring: Scoring) -> Int {
  scoring.of_field(child, parents) - scoring.of_field(child, rule.required)
}

pub spec fn beats_its_subsets(
  child: Int,
  parents: FieldSet,
  rule: ParentRule,
  scoring: Scoring,
) -> Bool {
  every fewer: FieldSet {
    if rule.allows(fewer) and fewer.is_within(parents) and fewer != parents {
      scoring.of_field(child, fewer) < scoring.of_field(child, parents)
    }
  }
}

// Every set that's allowed, whether or not it was scored, holds a candidate that does as well.
pub spec fn loses_nothing(
  own: [Candidate],
  child: Int,
  rule: ParentRule,
  scoring: Scoring,
) -> Bool {
  every parents: FieldSet {
    if rule.allows(parents) {
      any one in own {
        one.parents.is_within(parents) and one.gain >= gain(child, parents, rule, scoring)
      }
    }
  }
}

// Scores a field's sets of parents, and keeps those that beat their subsets.
fn shortlist(scorer: Scorer, child: Field, rule: ParentRule) -> List<Candidate> {
  spec tariff = scorer.tariff
  spec scoring = scorer.scoring()
  spec most_repaid = -scoring.sample.fit(child, rule.required)

  proved require rule.is_valid(tariff.category_counts.size)
  claim is_shortlist(result, child, rule, scoring)
  claim if logs_rise_to(scoring.sample.weights.sum()) {
    loses_nothing(result, child, rule, scoring)
  }

  all = scorer.scored(child, rule)
  proof menu_has_no_gaps(tariff, all, child, rule, most_repaid)
  kept = discard_beaten(all)

  // Every allowed subset of an offer was offered too, so a set that's kept has beaten them all.
  prove every candidate in kept {
    tariff.is_offered(candidate.parents, child, rule, most_repaid)
  }

  prove every candidate in kept {
    every fewer: FieldSet {
      if rule.allows(fewer) and fewer.is_within(candidate.parents) {
        tariff.is_offered(fewer, child, rule, most_repaid)
      }
    }
  } by {
    subsets_are_offered(tariff, fewer, candidate.parents, child, rule, most_repaid)
  }

  prove every candidate in kept { beats_its_subsets(child, candidate.parents, rule, scoring) }

  // A set that wasn't offered does no better than the required parents alone.
  prove every set: FieldSet {
    if logs_rise_to(scoring.sample.weights.sum())
        and rule.allows(set)
        and not tariff.is_offered(set, child, rule, most_repaid) {
      gain(child, set, rule, scoring) <= 0
    }
  } by {
    unoffered_gains_nothing(tariff, set, child, rule, scoring)
  }

  kept
}

// Keeps the candidates that score better than all their subsets, best first. A subset wins a tie.
fn discard_beaten(candidates: [Candidate]) -> List<Candidate> {
  proved require has_no_gaps(candidates)
  claim every candidate in result { candidates.has(candidate) }
  claim every j in 0..result.size {
    every i in 0..j { result[i].gain >= result[j].gain }
  }

  // Dropping parents from a set that's kept always worsens the score.
  claim every candidate in result {
    every other in candidates {
      if other.parents != candidate.parents and other.parents.is_within(candidate.parents) {
        other.gain < candidate.gain
      }
    }
  }

  // Nothing is lost: wherever a discarded set could be used, one that's kept does as well.
  claim every other in candidates { is_covered(other, result) }

  // For each set so far, the best gain of it and its subsets. So a set only has to be compared with
  // those that have one parent fewer.
  var best = Map<FieldSet, Score>()
  var kept = List<Candidate>()
  subsets_first = candidates.sorted_by(candidate => candidate.parents.bits)
  for at, candidate in subsets_first {
    invariant every i in 0..at { best.has(subsets_first[i].parents) }

    // Each entry is the gain of a set that's kept, and those have beaten all their subsets.
    invariant every set, gain in best { is_top(gain, set, candidates, kept) }
    invariant every one in kept { candidates.has(one) and beats_subsets_in(one, candidates) }

    parents = candidate.parents
    rival = best_with_one_fewer(parents, best)
    proof rival_is_top(rival, candidate, candidates, best, kept)
    if rival is some(gain) and gain >= candidate.gain {
      best[parents] = gain
    } else {
      best[parents] = candidate.gain
      kept.push(candidate)
    }
  }

  prove every other in candidates { best.has(other.parents) }
  kept.sorted_by(candidate => (-candidate.gain, candidate.parents.bits))
}

// Returns the highest entry for a set that lacks just one of these parents, if there's any.
fn best_with_one_fewer(parents: FieldSet, best: Map<FieldSet, Score>) -> Score? {
  claim every parent in 0..field_set.capacity {
    if parents.has(parent) and best.get(parents.minus(parent)) is some(gain) {
      result is some(top) and gain <= top
    }
  }

  claim if result is some(top) {
    any parent in 0..field_set.capacity {
      parents.has(parent) and best.get(parents.minus(parent)) == top
    }
  }

  var highest: Score? = none
  for parent in 0..field_set.capacity {
    if parents.has(parent) and best.get(parents.minus(parent)) is some(gain) {
      highest = max(gain, highest else gain)
    }
  }

  highest
}

spec fn is_covered(candidate: Candidate, kept: [Candidate]) -> Bool {
  any one in kept {
    one.parents.is_within(candidate.parents) and one.gain >= candidate.gain
  }
}
