// The city's staff, and how they sign in. Nobody can sign up by themselves.
import error
import json { Json }
import server/account
import server/http { Anyone, NoLimit, Request, Response }
import server/members
import server/saved_state { Tx }
import server/verbs { Verbs }
import ./state { database }

// Each role may also do what those of a lower rank may.
pub table Role | rank: Int {
  keeper       | 0
  engineer     | 1
  admin        | 2
}

pub Role is Json

pub type Keeper = http.SignedIn<Text>
pub type Engineer = verbs.HasRole<Text, 1>
type Admin = http.Staff<Text>

pub fn keeper_name(tx: Tx) -> Text {
  tx.members.get(tx.user_id)?.name else panic("a write's caller is a member")
}

pub fn add_routes(edit router: http.Router<Text>) {
  router.write("POST /logout", log_out)
  router.read("GET /staff", list_staff)
  router.write("DELETE /staff/:id", remove_staff)

  // These hash a password, so they get a longer time limit.
  router.with(members.slow, group => {
    group.write("POST /login", log_in)
    group.write("PUT /password", change_password)
    group.write("POST /staff", add_staff)
  })
}

// server/members limits this itself.
fn log_in(_: Anyone<NoLimit>, request: Request) -> Response {
  members.log_in_by_name(request, database)
}

fn log_out(caller: Keeper, request: Request) -> Response {
  members.log_out(request, caller, database)
}

data NewPassword is Json { old_password: account.Password, new_password: account.Password }

fn change_password(caller: Keeper, request: Request, sent: NewPassword) -> Response {
  members.new_password(request, caller, sent.old_password, sent.new_password, database, (_, _) => {
    http.json(200, "\{}")  // The library adds the new session's token.
  })
}

data NewStaff is Json { name: Text, password: Text, role: Role }
data StaffView is Json { id: Text, name: Text, role: Role }
data StaffList is Json { staff: List<StaffView> }

fn add_staff(admin: Admin, request: Request, new: NewStaff) -> Response {
  password = members.hash_password(new.password, database)
  database.write(request, admin, (_, tx) => {
    member = members.add_account(edit tx, new.name, password, database)
    members.set_role(edit tx, member.id, new.role.rank, members.as_staff(admin), database)
    http.json_of(201, StaffView { id: member.id, name: member.name, role: new.role })
  })
}

fn list_staff(_: Admin) -> StaffList {
  staff = database.members().list().items.map(member => {
    role = Role.all.first_where(role => role.rank == member.role) else panic("a rank has no role")
    StaffView { id: member.id, name: member.name, role }
  })

  StaffList { staff }
}

// The store refuses a write whose caller has since been removed. So whoever removes someone else is
// still an admin afterward, even if two try to remove each other at once.
fn remove_staff(admin: Admin, request: Request, id: Str) -> Response {
  database.write(request, admin, (_, tx) => {
    claim before members.remove_account(_, removed, _, _) {
      removed == id and removed != (old tx).user_id
    }

    claim if succeeds { members.remove_account returned _ }

    if id == tx.user_id {
      fail error.conflict("You can't remove your own account.", code: "own_account")
    }

    // `as_staff` would only cover those of a lower rank.
    members.remove_account(edit tx, id, members.allowed_by_app(), database)
    http.empty(204)
  })
}
