// What each specimen is made of, and what it has cost.
import server/backend { User }
import ../share/specimen { SpecimenId }
import ./access
import ./specimens { Named }
import ./state { State }

pub data Statement { animal: Named, may_change: Bool }

export query of_specimen(user: User, db: State, id: SpecimenId) -> Statement {
  Statement { animal: specimens.named(db, id), may_change: access.may_decide(user) }
}
