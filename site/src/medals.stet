// What a score earns, against its opening's perfect score.

pub table Medal | title: Str {
  bronze        | "Bronze"
  silver        | "Silver"
  gold          | "Gold"
}

pub fn earned(score: Size, perfect: Size) -> Medal? {
  claim (result is not none) == (2 * score >= perfect)
  claim (result == :silver or result == :gold) == (4 * score >= 3 * perfect)
  claim (result == :gold) == (score >= perfect)

  if score >= perfect { return :gold }
  if 4 * score >= 3 * perfect { return :silver }
  if 2 * score >= perfect { :bronze } else { none }
}
