// Each account has one role, which is saved as its rank (`user.role`). Rank only decides who may
// manage accounts. A programmer outranks a checker, but can't do a checker's job.

pub type Role = checker | programmer | admin

// The gap is for roles that are added later, since a saved rank can't change its meaning.
pub table Role.rank(self) -> Int {
  :checker    => 0
  :programmer => 1
  :admin      => 5
}

pub fn with_rank(rank: Int) -> Role {
  claim every role: Role {
    if rank == role.rank() { result == role }
  }

  if rank >= Role.admin.rank() { return :admin }
  if rank >= Role.programmer.rank() { :programmer } else { :checker }
}

// The two sides of the desk.
pub type Job = checking | programming

pub table Role.does(self, job: Job) -> Bool {
  :admin      | _            => true
  :checker    | :checking    => true
  :programmer | :programming => true
  _           | _            => false
}

// Only an admin can both issue a version and pass it. The rules and the mutations both go by the
// table above, so only these would notice a slip in it.
claim every role: Role { role.does(:checking) == (role is not :programmer) }
claim every role: Role { role.does(:programming) == (role is not :checker) }
