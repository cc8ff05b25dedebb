// Proves that the public check of a tag gives nothing else away. Nothing calls this code.
part of tags

// All that a stranger may learn from a code.
type Public = unknown | voided | live(Status, Name, time.Date)

spec fn public_facts(state: State, code: Text) -> Public {
  tag = state.tags.row(code) else return :unknown
  if tag.voided is not none { return :voided }
  plant = state.plants.row(tag.plant) else return :unknown
  find = state.finds.row(plant.origin) else return :unknown
  :live(find.status(), find.specimen.species, find.specimen.day)
}

type Answer = replied(TagCheck) | refused(error.Error)

fn answer_to(state: State, typed: Str) -> Answer {
  :replied(tag_check(state, typed) catch refusal { return :refused(refusal) })
}

// Any two stores that agree on those facts give the same reply or refusal, whatever landowners,
// parcels, buyers and other tags they have.
pub fn check_tells_no_more(one: State, other: State, typed: Str) -> ProofOnly<Bool> fails nothing {
  claim result

  (first, second) = (answer_to(one, typed), answer_to(other, typed))
  code = code_from(typed) catch _ { return proof_only(identical(first, second)) }
  proof_only(public_facts(one, code) != public_facts(other, code) or identical(first, second))
}
