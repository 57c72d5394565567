// Checks and stores a claim or an advance, whether it's entered or loaded. The order of the checks
// decides which refusal an entry with several faults gets.

part of fund

fn Fund.rank_of(self, class: Name) -> Size fails Refusal {
  @classes.find_where(each => each.name == class) else fail :unknown_class(class)
}

// What a claim will keep as its last estimate if it's assessed now.
fn Fund.estimate_to_keep(self, reference: Name, household: Name) -> Money? {
  earlier = try (try @households.get(household)).losses.get(reference)
  if earlier.status is :open { earlier.amount } else { earlier.last_estimate }
}

fn Fund.record_claim(edit self, reference: Name, household: Name, loss: Loss, origin: Origin)
    fails Refusal {
  claim if origin is :entered {
    succeeds
      == (is_unambiguous(old @households, household)
        and is_unambiguous(old @claimants, reference)
        and (old self).is_free_for(reference, household, loss.rank, loss.status))
  }

  claim if fails { identical(self, old self) }
  claim if succeeds { @has_recorded(old self, reference, household, loss) }
  claim if origin is :entered {
    adds_no_lookalike(@households, old @households)
      and adds_no_lookalike(@claimants, old @claimants)
  }

  if @claim_spellings.check(@claimants, reference, origin) is some(spelling) {
    @record_household(household, origin)
    @claim_spellings.add(spelling)
    @claimants[reference] = household
  } else {
    @check_revision(reference, household, loss)
  }

  @households[household].losses[reference] = loss
}

// The reference is a known claim's.
fn Fund.check_revision(self, reference: Name, household: Name, loss: Loss) fails Refusal {
  // A claim that could move would be paid twice, once to each household.
  owner = @claimants[reference]
  if owner != household { fail :other_claimant(reference, owner) }

  // A claim for contents would otherwise wipe out the claim for the home.
  earlier = @households[household].losses[reference]
  if loss.rank != earlier.rank { fail :other_class(reference, @classes[earlier.rank].name) }

  // A stale estimate would otherwise stop the payments on an assessed claim.
  if loss.status is :open and earlier.status is :assessed { fail :already_assessed(reference) }
}

fn Fund.record_advance(edit self, reference: Name, advance: Advance, origin: Origin) fails Refusal {
  if @advance_spellings.check(@advances, reference, origin) is some(spelling) {
    if advance.amount > @left() { fail :not_enough_left(@left()) }
    @record_household(advance.household, origin)
    @advance_spellings.add(spelling)
    @advances[reference] = advance
    @households[advance.household].paid += advance.amount
    @paid += advance.amount
  } else if @advances[reference] != advance {
    fail :different_advance(reference)
  }
}

// Call this after every other check and before any change, since a refusal changes nothing.
fn Fund.record_household(edit self, name: Name, origin: Origin) fails Refusal {
  claim succeeds == (origin is :loaded or is_unambiguous(old @households, name))
  claim if fails or (old @households).has(name) {
    identical(self, old self)
  } else {
    identical(self, Fund {
      ..old self,
      households: @households,
      household_spellings: @household_spellings,
    })
  }

  claim every other: Name {
    if succeeds and other == name and not (old @households).has(name) {
      identical(@households.get(other), Household {})
    } else {
      identical(@households.get(other), (old @households).get(other))
    }
  }

  if @household_spellings.check(@households, name, origin) is some(spelling) {
    @household_spellings.add(spelling)
    @households[name] = Household {}
  }
}
