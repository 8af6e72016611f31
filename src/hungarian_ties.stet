// Why the search breaks ties as plans.stet says.
part of hungarian

// No earlier cab that's as near to the party is spare.
spec fn Search.skips_no_spare(self, costs: Costs, party: Int, cab: Int) -> Bool {
  every earlier, holder in @party_of {
    if earlier < cab and holder is none { not plans.is_as_near(costs, party, earlier, cab) }
  }
}

// This is true of each pair when it's made, and stays true since a cab never becomes spare again.
spec fn Search.favors_first_cabs(self, costs: Costs) -> Bool {
  every party, held in @cab_of {
    if held is some(cab) { @skips_no_spare(costs, party, cab) }
  }
}

spec fn Search.takes_first_cabs(self, costs: Costs, chains: Chains, ending: Ending) -> Bool {
  every cab, taker in chains.takers {
    if chains.may_pass(ending, cab) { @skips_no_spare(costs, taker, cab) }
  }
}
