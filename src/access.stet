// Who may do what. A handler says who may call it by taking one of the callers here.
import error
import json { Json }
import server/http { SignedIn }
import server/verbs { NoDatabase }

// Roles aren't ranked: a manager can't rule, and a technician can't change a recipe. `code` stands
// for the role in a signed-in caller and in a change, where 0 means nobody.
pub table Role | code: Int {
  buoy         | 1
  scientist    | 2
  technician   | 3
  manager      | 4
  admin        | 5
}

pub Role is Json

// The role is part of a caller's id, so that a buoy and a person may have the same name.
pub fn Role.caller_id(self, holder: Str) -> Text { "{@name}:{holder}" }

// The rule that a buoy posts only for its own sensors compares these ids.
pub proof fn buoys_have_their_own_ids(one: Str, other: Str) {
  claim (Role.buoy.caller_id(one) == Role.buoy.caller_id(other)) == (one == other)
}

fn permit(caller: SignedIn<Text>, roles: [Role]) {
  if not roles.any(role => role.code == caller.role) {
    fail error.forbidden("your role may not do that", code: "wrong_role")
  }
}

pub check Admin { pub readonly caller: SignedIn<Text> }

pub Admin is verbs.Caller<Text> {
  checks = ["admin"]
  fn admit(take by: SignedIn<Text>, _given: (), edit _tx: NoDatabase) -> Admin {
    permit(by, [:admin])
    Admin { caller: by }
  }
}

pub check Manager { pub readonly caller: SignedIn<Text> }

pub Manager is verbs.Caller<Text> {
  checks = ["manager"]
  fn admit(take by: SignedIn<Text>, _given: (), edit _tx: NoDatabase) -> Manager {
    permit(by, [:manager])
    Manager { caller: by }
  }
}

// Every person may read the network's data. A buoy may not, since its key sits unguarded at sea.
pub check Person { pub readonly caller: SignedIn<Text> }

pub Person is verbs.Caller<Text> {
  checks = ["person"]
  fn admit(take by: SignedIn<Text>, _given: (), edit _tx: NoDatabase) -> Person {
    permit(by, [:scientist, :technician, :manager, :admin])
    Person { caller: by }
  }
}

pub check Buoy { pub readonly caller: SignedIn<Text> }

pub Buoy is verbs.Caller<Text> {
  checks = ["buoy"]
  fn admit(take by: SignedIn<Text>, _given: (), edit _tx: NoDatabase) -> Buoy {
    permit(by, [:buoy])
    Buoy { caller: by }
  }
}

pub check Technician { pub readonly caller: SignedIn<Text> }

pub Technician is verbs.Caller<Text> {
  checks = ["technician"]
  fn admit(take by: SignedIn<Text>, _given: (), edit _tx: NoDatabase) -> Technician {
    permit(by, [:technician])
    Technician { caller: by }
  }
}

pub fn Technician.name(self) -> Text { @caller.id.trim_prefix(Role.technician.caller_id("")) }
