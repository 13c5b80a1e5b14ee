// What the proofs of a plan need, and its callers don't.
part of cuts

// The cuts have been made, and nobody has moved yet.
spec fn is_cut(roster: Roster, cuts: [Cut], losses: [Loss], crews: [Crew]) -> Bool {
  are_crews_of(roster.terms, crews)
    and are_crews_after(roster, losses, [], crews)
    and crews.all(crew => crew.workers.size == positions_left(roster, cuts, crew.job))
    and losses.all(loss => loss.in_step is none)
}
