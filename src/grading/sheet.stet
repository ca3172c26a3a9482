// The query behind the grading screen.
part of grading

// `program` is its current one, `intended` is its latest, and `refusal` says why it can't be
// graded.
pub data OtherSize {
  standing: PanelStanding,
  program: Program,
  intended: Dimensions?,
  refusal: Text?,
}

// `sampled` is the request's own panel, and `refusal` says why nothing can be graded from it.
pub data Sheet { basis: Basis, sampled: PanelStanding, refusal: Text?, sizes: List<OtherSize> }

export query sheet(user: User, db: State, number: Int) -> Sheet {
  access.check_does(user, :programming)
  request = lookup.request(db, user, number)
  (basis, sampled) = (basis_of(db, user, number, request), standing(db, user, request.panel_id))
  sizes = lookup.other_sizes(db, user, request.panel_id).map(id => OtherSize {
    standing: standing(db, user, id),
    program: lookup.current_program(db, user, id),
    intended: targets.latest(db, user, id)?.intended,
    refusal: size_refusal(db, user, id, sampled.details, basis.knitted),
  })

  Sheet {
    basis,
    sampled,
    refusal: refusal(db, user, number, request),
    sizes: sizes.sorted_by(size => size_order(size.program, size.standing.details)),
  }
}
