// What an outsider can learn from being refused.
part of access

type Outcome = admitted | refused(error.Error)

fn outcome(state: State, caller: SignedIn<Text>, tx: Tx, family: Str) -> (Outcome, Outcome) {
  (attempt(() => viewer_for(state, caller, family)), attempt(() => writer_for(state, tx, family)))
}

fn attempt(enter: fn() -> Viewer fails error.Error) -> Outcome {
  _ = enter() catch refusal { return :refused(refusal) }
  :admitted
}

// An outsider is refused in just the same way whatever is stored, even if there's no such family.
// Nothing calls this, which is only here to be proved.
pub fn refusal_tells_nothing(
  first: State,
  second: State,
  caller: SignedIn<Text>,
  tx: Tx,
  family: Str,
) -> ProofOnly<Bool> fails nothing {
  claim result

  (in_first, in_second) = (outcome(first, caller, tx, family), outcome(second, caller, tx, family))
  proof_only(
    (is_member(first, caller.id, family)
        or is_member(second, caller.id, family)
        or identical(in_first.0, in_second.0))
      and (is_member(first, tx.user_id, family)
        or is_member(second, tx.user_id, family)
        or identical(in_first.1, in_second.1))
  )
}
