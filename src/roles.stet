// Each account has one role, which is saved as its rank (`user.role`). A role may do all that the
// lower ones may. An export that takes `Staff` in place of `User` is only for curators.

pub type Role = researcher | preparator | curator

// The gap is for roles that are added later, since a saved rank can't change its meaning.
pub table Role.rank(self) -> Int {
  :researcher => 0
  :preparator => 1
  :curator    => 5
}

// The rules compare with these ranks too, so they'd all hold if two roles had the same one.
claim Role.researcher.rank() < Role.preparator.rank() < Role.curator.rank()

pub fn with_rank(rank: Int) -> Role {
  Role.all.filter(role => role.rank() <= rank).max_by(role => role.rank()) else :researcher
}

pub fn is_at_least_preparator(rank: Int) -> Bool { rank >= Role.preparator.rank() }

pub fn is_curator(rank: Int) -> Bool {
  claim result == (rank >= 5)

  rank >= Role.curator.rank()
}
