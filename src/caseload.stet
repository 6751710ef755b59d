// The first screen's list of the groups that someone may see.
import server/backend { User }
import ./access
import ./state { State }

pub data GroupCard { key id: Text, name: Text }

export query list(user: User, db: State) -> List<GroupCard> {
  access.groups(db, user).map((id, group) => GroupCard { id, name: group.name })
}
