// Chooses numbers for programs that move into a folder. Each gets the number of an identical
// program that's there already, or else a free one.
import ./numbers { Number }
import ./program { Program, Renumbering }

pub data Request {
  programs: Map<Number, Program>,  // With callers first, so that whole trees are matched.
  kept_apart: Set<Number>,         // Those of them that need a copy of their own.
  settled: Renumbering,            // Where their calls to any other program lead.
  offered: Map<Number, Program>,   // The folder's programs that may be shared.
  taken: Set<Number>,
}

// No two programs share a number, even if they're identical, or an edit wouldn't know its way home.
pub type Placement { pub readonly numbers: Renumbering = Map(), used: Set<Number> = Set() }
  claim every _, target in @numbers { @used.has(target) }
  claim every a, to_a in @numbers {
    every b, to_b in @numbers { a == b or to_a != to_b }
  }

pub data NoFreeNumber {}

spec fn may_share(request: Request, number: Number, target: Number) -> Bool {
  not request.kept_apart.has(number)
    and request.programs.get(number) is some(helper)
    and request.offered.get(target) is some(offer)
    and helper.has_wording_of(offer)
}

spec fn is_all_shared(placement: Placement, request: Request) -> Bool {
  every number, target in placement.numbers { may_share(request, number, target) }
}

pub fn place(request: Request) -> Placement {
  claim if succeeds {
    every number, _ in request.programs { result.numbers.has(number) }
  }

  // No number is taken from another program.
  claim if succeeds {
    every number, target in result.numbers {
      not request.taken.has(target) or may_share(request, number, target)
    }
  }

  var placement = Placement {}
  placement.share_identical(request)

  // Every program that can keep its number does, before any other is given one.
  var taken = request.taken.union(placement.used)
  for number, _ in request.programs {
    invariant taken.has_all(request.taken) and taken.has_all(placement.used)
    invariant every placed, target in placement.numbers {
      not request.taken.has(target) or may_share(request, placed, target)
    }

    if placement.numbers.has(number) or taken.has(number) { continue }
    placement.assign(number, number)
    taken.add(number)
  }

  for number, _ in request.programs {
    invariant taken.has_all(request.taken) and taken.has_all(placement.used)
    invariant every placed, target in placement.numbers {
      not request.taken.has(target) or may_share(request, placed, target)
    }

    if placement.numbers.has(number) { continue }
    free = numbers.first_free(number, taken) else fail NoFreeNumber {}
    placement.assign(number, free)
    taken.add(free)
  }

  placement
}

fn Placement.assign(edit self, number: Number, target: Number) {
  proved require not @used.has(target)

  @numbers[number] = target
  @used.add(target)
}

fn Placement.share_identical(edit self, request: Request) {
  claim if is_all_shared(old self, request) { is_all_shared(self, request) }

  var by_wording = Map<List<List<u8>>, List<Number>>()
  for number, offer in request.offered {
    by_wording.get_or_insert(offer.wording(), []).push(number)
  }

  for number, helper in request.programs {
    if @numbers.has(number) { continue }
    lookalikes = by_wording.get(helper.wording()) else continue
    if not @share(request, number, number) {
      for lookalike in lookalikes {
        if @share(request, number, lookalike) { break }
      }
    }
  }
}

// Two programs are identical only if all that they call is too, however far down, so this shares
// all of those or none. Calls may go round in a circle.
fn Placement.share(edit self, request: Request, first: Number, first_target: Number) -> Bool {
  claim if is_all_shared(old self, request) { is_all_shared(self, request) }

  if @used.has(first_target) { return false }

  var trial = Placement {}, waiting: List<(Number, Number)> = [(first, first_target)]
  while waiting.pop() is some((number, target)) {
    invariant is_all_shared(trial, request)

    if (trial.numbers.get(number) else @numbers.get(number)) is some(chosen) {
      if chosen != target { return false }
    } else if request.programs.get(number) is some(helper) {
      offer = request.offered.get(target) else return false
      if request.kept_apart.has(number) or @used.has(target) or trial.used.has(target) {
        return false
      }

      if not helper.has_wording_of(offer) { return false }
      trial.assign(number, target)
      for at in 1..helper.mentions.size {
        waiting.push((helper.mentions[at].number, offer.mentions[at].number))
      }
    } else if program.new_number(request.settled, number) != target {
      return false
    }
  }

  for number, target in trial.numbers { @assign(number, target) }
  true
}
